.population {
  display: grid;
  grid-template-columns: auto 1fr;
  gap: 0.3rem 0.5rem;
  align-items: baseline;
}

p { margin: 0; color: var(--mist); font-size: 0.875rem }
strong { color: var(--lamp); font: 400 2.2rem/1 var(--font-heading); font-variant-numeric: lining-nums }
.rank { text-align: end }
.meter { display: flex; grid-column: 1 / -1; gap: 3px }
.meter span { flex: 1; height: 5px; overflow: hidden; border-radius: 3px; background: var(--edge) }
.meter i { display: block; height: 100%; background: var(--lamp); transition: width 0.5s }
