.voided { --gap: 0.4rem; border-top: 1px solid var(--border) }
.voided h4 { margin-block: 0 }
