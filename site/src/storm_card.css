.sketch { width: 100%; height: 10rem; margin-bottom: 0.25rem }
.sketch rect { fill: var(--shade) }
.land { --shade: var(--muted) }
.unseen { --shade: #8886 }
