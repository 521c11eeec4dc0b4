.workspace {
  display: grid;
  grid-template-columns: minmax(0, 1fr) 19rem;
  align-items: start;
  gap: 1.25rem;
}

.under-map { display: flex; align-items: start; justify-content: space-between; gap: 1rem }
.fit { flex: none; font-size: 0.8rem }

aside { --gap: 0.6rem; position: sticky; top: 4.5rem; max-height: calc(100dvh - 5.5rem); overflow: auto }
aside :global(h3) { margin-block: 0.5rem 0 }
aside :global(h2), aside :global(header) { margin-block: 0 }
aside :global(textarea) { min-height: 2.5rem }

/* On a phone, the chosen square's panel rides above the bottom bar, so it's seen without scrolling. */
@media (max-width: 52rem) {
  .workspace { display: flex; flex-direction: column; align-items: stretch }
  aside { position: static; max-height: none }
  aside.chosen {
    position: sticky;
    inset: auto 0 4.25rem;
    z-index: 3;
    max-height: 60dvh;
    box-shadow: 0 -4px 24px #0004;
  }
}
