.wishes { display: grid; gap: 0.15rem; margin: 0; padding: 0; font-size: 0.8125rem; line-height: 1rem; list-style: none }
li { display: flex; gap: 0.5rem; align-items: center; margin: 0 }
p { flex: 1; margin: 0 }
strong { font-weight: 600 }
small { display: block; color: var(--mist); font-size: 0.75rem; line-height: inherit }

/* There's room for the longest word, so that a row wraps the same way in each state. */
.state { min-width: 3.7em; text-align: end }
.granted :is(.state, .charm) { color: var(--lamp) }
.lost :is(.state, .charm) { color: var(--ember) }

.charm { flex: none; width: 1.6rem; height: 1.6rem; fill: none; stroke: currentColor; stroke-width: 4.5; stroke-linejoin: round }
