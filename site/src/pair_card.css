.evidence, .caution, .marks-explained, .readings { font-size: 0.875rem }
.evidence, .marks-explained { color: var(--muted-foreground) }
.readings { display: grid; gap: 0.15rem }
.readings p { margin: 0 }

.gap-chart { display: block; width: 100%; height: 4.5rem }
.gap-chart line { stroke: var(--muted-foreground); vector-effect: non-scaling-stroke }
.up { fill: #3573d4 }
.down { fill: #d9822b }
.level { fill: var(--muted-foreground) }
