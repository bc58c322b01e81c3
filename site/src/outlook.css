/* small_screens.css rearranges and resizes these. */

/* The height is fixed, so that nothing below jumps as the pointer moves over the bubble. */
.outlook {
  display: grid;
  align-content: start;
  gap: 0.3rem;
  min-height: 12.375rem;
  padding: 0.7rem 0.9rem;
  border: 1px solid var(--edge);
  border-radius: var(--radius);
  background: var(--glass);
  font-size: 0.875rem;
}

.outlook:has(.idle) { align-content: center }
.idle { max-width: 17rem; margin: 0 auto; color: var(--mist); text-align: center }

h2 {
  display: flex;
  justify-content: space-between;
  margin: 0;
  font: 600 0.95rem/1.5 var(--font-sans);
  letter-spacing: 0;
}

.gain { color: var(--lamp) }
ul { margin: 0; padding: 0; list-style: none }

.copy {
  display: grid;
  grid-template-columns: 4.9rem 6.4rem 1fr auto;
  margin: 0;
  line-height: 1.3rem;
  white-space: nowrap;
}

.place, .built { color: var(--mist) }
.ground { display: flex; gap: 0.4rem; align-items: center }
.fate { white-space: normal }
.sprites { font-variant-numeric: tabular-nums }
.takes :is(.fate, .sprites) { color: #b9ffe9 }
.thrives :is(.fate, .sprites) { color: var(--lamp) }
.waits .fate { color: #a9d4ff }
.spoiled .fate { color: var(--ember) }

/* What the placement would do to the wishes. */
.omen { margin: -0.3rem 0 0; color: var(--ember); font-weight: 600; line-height: 1.25rem; white-space: nowrap }
.omen.grants { color: var(--lamp) }

.lifting p, .refusal { margin: 0; line-height: 1.3rem }
.cost, .wished-for { color: var(--lamp); font-weight: 600 }
.refusal { color: var(--ember) }
