/* small_screens.css rearranges and resizes these. */

.population {
  display: grid;
  grid-template-columns: auto auto 1fr;
  gap: 0.3rem 0.5rem;
  align-items: baseline;
}

p { margin: 0; color: var(--mist); font-size: 0.875rem }
strong { color: var(--lamp); font: 400 2.2rem/1 var(--font-heading); font-variant-numeric: lining-nums }
.progress { display: contents }
.rank { text-align: end }
.wished { grid-area: 1 / 2; font-size: 1.125rem; line-height: 1 }
.meter { display: flex; grid-column: 1 / -1; gap: 3px }
.meter span { flex: 1; height: 5px; overflow: hidden; border-radius: 3px; background: var(--edge) }
.meter i { display: block; height: 100%; background: var(--lamp); transition: width 0.5s }

@keyframes twinkle { 40% { transform: scale(1.7) rotate(36deg) } }

@media (prefers-reduced-motion: no-preference) {
  .wished :global(.earned) { animation: twinkle 0.7s }
}
