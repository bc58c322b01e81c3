.stars { display: inline-flex; flex: none; gap: 0.1em; vertical-align: -0.125em }
i { display: flex; color: var(--mist); opacity: 0.6 }
i :global(svg) { width: 1em; height: 1em }
.earned { color: var(--lamp); opacity: 1 }
.earned :global(svg) { fill: currentColor }

@keyframes twinkle { 40% { transform: scale(1.7) rotate(36deg) } }

@media (prefers-reduced-motion: no-preference) {
  .earned :global(svg) { animation: twinkle 0.7s }
}
