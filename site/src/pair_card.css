.evidence, .caution, .marks-explained, .readings { font-size: 0.875rem }
.evidence, .marks-explained { color: var(--muted-foreground) }
.readings { display: grid; gap: 0.15rem }
.readings p, :global(.pair) .evidence { margin: 0 }

.scaled { display: flex; gap: 0.35rem; height: 6rem; margin-block: 0.4rem }
.axis {
  display: flex;
  flex-direction: column;
  justify-content: space-between;
  color: var(--muted-foreground);
  font-size: 0.7rem;
  line-height: 0;
  text-align: end;
}
.gap-chart { flex: 1; min-width: 0; height: 100%; overflow: visible }
.gap-chart line { stroke: var(--muted-foreground); vector-effect: non-scaling-stroke }
.gap-chart .faint { stroke: var(--border) }
.ticks { stroke: var(--foreground); stroke-width: 2.5; vector-effect: non-scaling-stroke }

/* It's above the link that covers the card, so that a long list can be opened. */
.left-overs { position: relative }
.left-overs i {
  display: inline-block;
  width: 1em;
  margin-inline-end: 0.4em;
  border-top: 2.5px solid var(--foreground);
  vertical-align: middle;
}
.up { fill: #3573d4 }
.down { fill: #d9822b }
.level { fill: var(--muted-foreground) }
