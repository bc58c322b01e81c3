.help { width: min(38rem, 100% - 2rem); max-width: none }
h3 { margin: 1rem 0 0.35rem; color: var(--lamp); font: 600 0.95rem var(--font-sans); letter-spacing: 0 }
p, ul { margin: 0.35rem 0 0 }
strong { font-weight: 600 }
.pieces { padding: 0; list-style: none }
.pieces li { display: flex; gap: 0.75rem; align-items: center; margin: 0.2rem 0 }
