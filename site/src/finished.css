h1 {
  font-size: 2.6rem;
  line-height: 1.15;
  text-shadow: 0 0 2rem rgb(150 210 255 / 0.55);
}

p { margin: 0; color: var(--mist) }
.summary strong { color: var(--lamp); font-weight: 600; white-space: nowrap }
.awarded { margin-top: 0.2rem; color: var(--lamp); line-height: 1.25rem }
.awarded :global(.stars) { margin-inline-end: 0.4rem; font-weight: 600; vertical-align: top }
.verdict:not(.beat) { color: var(--ice) }

.census {
  display: grid;
  grid-template-columns: 1fr 1fr;
  grid-template-rows: repeat(4, auto);
  grid-auto-flow: column;
  gap: 0.1rem 1.75rem;
  margin: 0;
  font-size: 0.875rem;
}

.census div { display: flex; align-items: baseline; justify-content: space-between }
dt { margin: 0; color: var(--mist); font-size: inherit; font-weight: 400 }
dd { margin: 0; font-variant-numeric: tabular-nums }

.timeline { display: flex; gap: 0.75rem; align-items: center }
.timeline input { flex: 1; min-width: 0 }
.turn { min-width: 5.6rem; color: var(--mist); font-size: 0.875rem; text-align: end }

.flaws {
  padding: 0.7rem 0.4rem 0.4rem;
  border: 1px solid var(--edge);
  border-radius: var(--radius);
  background: var(--glass);
}

.flaws > :is(h2, p) { margin: 0 0.5rem 0.3rem }
h2 { font: 600 0.95rem/1.5 var(--font-sans); letter-spacing: 0 }

ul {
  max-height: max(9rem, 100dvh - 38rem);
  margin: 0;
  padding: 0;
  overflow-y: auto;
  list-style: none;
  scrollbar-width: thin;
}

li { margin: 0 }

.story {
  display: flex;
  gap: 0.6rem;
  align-items: start;
  justify-content: start;
  width: 100%;
  padding: 0.35rem 0.5rem;
  border-radius: 8px;
  outline-offset: -2px;
  text-align: start;
  white-space: normal;
}

.story:hover { background: var(--edge) }
.story i { margin-top: 0.2rem }
.story strong { font-weight: 600 }
.story em { margin-inline-start: 0.5rem; color: #b9ffe9 }
.story small { display: block; color: var(--mist); font-size: 0.8125rem }

/* There are two columns, or one where the labels need it. */
.actions {
  display: grid;
  grid-template-columns: repeat(auto-fit, minmax(max(9.5rem, 40%), 1fr));
  gap: 0.5rem;
}
