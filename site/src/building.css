h1 { margin-bottom: -0.5rem; color: var(--mist); font: 400 0.8125rem var(--font-sans) }

/* There's room for two lines, so that the tray stays where it is from turn to turn. */
.report { display: flex; align-items: center; min-height: 2.6rem; margin: -0.3rem 0; line-height: 1.3rem }
