.stars { display: inline-flex; flex: none; gap: 0.1em; align-items: center; vertical-align: -0.15em }
.stars span { margin-inline-start: 0.3em }
i { display: flex; color: var(--mist); opacity: 0.6 }
i :global(svg) { width: 1em; height: 1em }
.earned { color: var(--lamp); opacity: 1 }
.earned :global(svg) { fill: currentColor }
