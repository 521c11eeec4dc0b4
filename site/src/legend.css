.legend, .key { display: flex; align-items: center }
.legend { flex-wrap: wrap; gap: 0.5rem 1.5rem; font-size: 0.8rem; color: var(--muted-foreground) }
.key { gap: 0.4rem }
.scale { display: flex }
.scale i, .swatch { width: 0.9rem; height: 0.9rem; background-color: var(--shade) }
.sample.slip-mark { flex: none }
.swatch { flex: none; border-radius: 2px }
.line { width: 1.2rem; height: 3px; border-radius: 2px; background: var(--small-step) }
.line.large { height: 5px; background: var(--large-step) }
