.workspace {
  display: grid;
  grid-template-columns: minmax(0, 1fr) 19rem;
  align-items: start;
  gap: 1.25rem;
}

aside { position: sticky; top: 4.5rem }

/* On a phone, the chosen square's panel rides above the bottom bar, so it's seen without scrolling. */
@media (max-width: 52rem) {
  .workspace { display: flex; flex-direction: column; align-items: stretch }
  aside { position: static }
  aside.chosen {
    position: sticky;
    inset: auto 0 4.25rem;
    z-index: 3;
    max-height: 60dvh;
    overflow: auto;
    box-shadow: 0 -4px 24px #0004;
  }
}
