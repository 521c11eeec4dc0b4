.pair { display: grid; gap: 0.35rem }
.pair h3 { margin: 0; font-size: 0.95rem }
.suggested { display: grid; gap: 0.2rem; margin-bottom: 0.75rem }
