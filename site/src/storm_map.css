.map-frame { overflow: auto; padding: 0 0.5rem 0.5rem 0 }

.map {
  display: grid;
  grid-template-columns: 1.5rem repeat(var(--columns), minmax(3.25rem, 5rem));
  gap: 2px;
}

.ruler { place-self: center; font-size: 0.75rem; color: var(--muted-foreground) }
.plot { position: relative; aspect-ratio: 1 }

.square {
  display: grid;
  place-content: center;
  gap: 0;
  width: 100%;
  height: 100%;
  padding: 0;
  border-radius: 3px;
  background-color: var(--shade);
  color: var(--on-shade);
  line-height: 1.15;
  text-align: center;
}
.square b { font-size: 1.05rem; font-variant-numeric: tabular-nums }
.square small { font-size: 0.625rem; color: inherit }
.square:hover { box-shadow: inset 0 0 0 2px var(--ring) }
.square[aria-pressed=true] {
  box-shadow: inset 0 0 0 3px var(--foreground), inset 0 0 0 5px var(--background);
}

.blank, .swatch { --shade: var(--muted) }
.taken { background-image: var(--hatching) }

.legend, .key { display: flex; align-items: center }
.legend { flex-wrap: wrap; gap: 0.5rem 1.5rem; font-size: 0.8rem; color: var(--muted-foreground) }
.key { gap: 0.4rem }
.scale { display: flex }
.scale i, .swatch { width: 0.9rem; height: 0.9rem; background-color: var(--shade) }
.swatch { flex: none; border-radius: 2px }
