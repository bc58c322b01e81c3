/* small_screens.css rearranges and resizes these. */

.tray {
  display: grid;
  grid-template-columns: repeat(3, 1fr);
  gap: 0.5rem;
}

.tile {
  display: grid;
  gap: 0;
  justify-content: center;
  justify-items: center;
  padding: 0.4rem 0.25rem 0.5rem;
  border: 1px solid var(--edge); /* --tray-height, in small_screens.css, counts this. */
  border-radius: var(--radius);
  background: var(--glass);
  text-align: center;
  transition: background 0.15s, border-color 0.15s;
}

.tile:hover:enabled { border-color: var(--mist) }
.tile:disabled { opacity: 0.45 }
.tile small { color: var(--mist) }

.tile[aria-pressed="true"]:enabled {
  border-color: #a9dcff;
  background: rgb(124 196 245 / 0.2);
  box-shadow: 0 0 1.2rem rgb(124 196 245 / 0.25);
}

.emblem { flex: none; width: 3.25rem; height: 3.25rem }

.rule { min-height: 2.5rem; margin: -0.3rem 0 -0.2rem; color: var(--mist); font-size: 0.875rem; line-height: 1.25rem }
