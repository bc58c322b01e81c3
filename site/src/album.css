.album { width: min(40rem, 100% - 2rem); max-width: none }

ul {
  display: grid;
  grid-template-columns: repeat(auto-fill, minmax(9.5rem, 1fr));
  gap: 0.5rem;
  margin: 0;
  padding: 0;
  outline: none;
  list-style: none;
}

li { position: relative; margin: 0 }
li button { position: absolute; top: 0; right: 0; color: var(--mist) }

a {
  display: grid;
  padding: 0.6rem 0.4rem;
  border-radius: var(--radius);
  color: inherit;
  justify-items: center;
  text-align: center;
  text-decoration: none;
}

a:hover { background: var(--glass) }
svg { width: 100%; height: auto }
circle { fill: #1b2b5a; stroke: #8a7fe0; stroke-width: 8 }
path { fill: none; stroke: var(--ice); stroke-width: 16; stroke-linecap: round }
strong { font: 400 1.15rem/1.6 var(--font-heading) }
small { margin-top: 0.2rem; color: var(--mist); font-size: 0.75rem }

/* It lies over the foot of the picture, so that nothing moves when another town becomes the best. */
a > svg, .best { grid-area: 1 / 1 }

.best {
  align-self: end;
  padding: 0.15rem 0.5rem;
  border-radius: 0.7rem;
  color: #0b1531;
  background: var(--lamp);
  font-size: 0.6875rem;
  font-weight: 600;
  line-height: 0.9rem;
}
