.toolbar { display: flex; gap: 0.15rem; align-items: center; justify-content: end; color: var(--mist) }
.name { margin-inline-end: auto; font: 400 1.05rem var(--font-heading); letter-spacing: 0.03em }
