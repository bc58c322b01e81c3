.title {
  font-size: clamp(2.4rem, 4.6vw, 3.9rem);
  line-height: 1.02;
  text-shadow: 0 0 2rem rgb(150 210 255 / 0.55);
}

p { margin: 0 }
.lead { margin-top: 0.4rem; font-size: 1.125rem; line-height: 1.55 }
.muted { color: var(--mist) }
.row { margin-block: 0.4rem }
.row button { min-height: 2.75rem; padding-inline: 1.25rem; font-size: 1rem }
