/* small_screens.css rearranges and resizes these. */

header { display: flex; flex-wrap: wrap; gap: 0 0.75rem; justify-content: space-between; margin-bottom: -0.35rem }
h1, .to-beat { margin: 0; color: var(--mist); font: 400 0.8125rem/1rem var(--font-sans) }
.to-beat strong { color: var(--ice); font-weight: 600 }

/* There's room for two lines, so that the tray stays where it is from turn to turn. */
.report { display: flex; align-items: center; min-height: 2.6rem; margin: -0.3rem 0; line-height: 1.3rem }
.report strong { color: var(--ember); font-weight: 600 }
.report .grants { color: var(--lamp) }

.building { display: grid; grid-template-columns: minmax(0, 1fr); gap: 0.65rem }
h2 { margin: 0 0 0.15rem; color: var(--mist); font: 400 0.8125rem/1rem var(--font-sans); letter-spacing: 0 }
.buttons { --gap: 0.25rem }
.steps, .endings { display: flex; gap: 0.25rem }
.endings { flex: 1; justify-content: space-between }
button { gap: 0.25rem; padding-inline: 0.5rem; font-size: 0.875rem }
.steps button[aria-pressed="true"]:enabled { border-color: var(--lamp); color: #0b1531; background: var(--lamp) }
