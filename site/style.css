@import "stet/look";
@import "./small_screens.css";

@palette { color: #7cc4f5; gray: cool }

:root {
  --radius: 12px;
  --font-heading: "Iowan Old Style", "Palatino Linotype", Palatino, Georgia, "Liberation Serif", serif;
  --ice: #e6f4ff;
  --mist: #a3b8d6;
  --lamp: #ffd98a; /* This is paler than the canvas's gold, which is in art/colors.stet. */
  --ember: #ff9a85;
  --glass: rgb(150 190 255 / 0.07);
  --edge: rgb(170 205 255 / 0.16);
}

body {
  color: var(--ice);
  background:
    radial-gradient(ellipse 60% 30% at 35% 108%, rgb(140 180 240 / 0.3), transparent),
    radial-gradient(ellipse 50% 60% at 0% 0%, rgb(70 110 190 / 0.22), transparent),
    linear-gradient(#050a19, #0b1531) fixed;
  background-color: #070d1f;
  min-height: 100dvh;
  isolation: isolate;
}

/* Snow falls behind everything. The layer is one tile too tall, and slides down by that much. */
body::before {
  content: "";
  position: fixed;
  inset: -420px 0 0;
  z-index: -1;
  background:
    radial-gradient(circle at 20% 30%, rgb(220 235 255 / 0.35) 1px, transparent 2.5px) 0 0 / 310px 420px,
    radial-gradient(circle at 65% 75%, rgb(220 235 255 / 0.2) 1px, transparent 4px) 0 0 / 470px 420px,
    radial-gradient(circle at 45% 10%, rgb(220 235 255 / 0.22) 0.5px, transparent 1.5px) 0 0 / 190px 210px;
}

@keyframes snowfall { to { transform: translateY(420px) } }

@media (prefers-reduced-motion: no-preference) {
  body::before { animation: snowfall 30s linear infinite }
}

main {
  display: grid;
  grid-template-columns: minmax(0, 100dvh) 25rem;
  justify-content: center;
  gap: 0 clamp(0.5rem, 2.5vw, 3rem);
  min-height: 100dvh;
  padding-inline: 0.5rem 1.5rem;
  color: inherit;
  background: none;
}

.stage {
  position: sticky;
  top: 0;
  display: grid;
  align-content: center;
  height: 100dvh;
  padding: 0.75rem;
}

#bubble {
  width: 100%;
  height: auto;
  aspect-ratio: 1;
}

.globe { position: relative; display: grid }

/* This has to cover the canvas exactly, since the pointer is measured against it. */
.surface {
  position: absolute;
  inset: 0;
  border-radius: 50%;
  outline-color: rgb(170 205 255 / 0.25);
  outline-offset: -0.3rem;
  touch-action: manipulation;
  -webkit-tap-highlight-color: transparent;
}

.tap-again {
  position: absolute;
  bottom: 0;
  left: 50%;
  margin: 0;
  padding: 0.2rem 0.8rem;
  border-radius: 1rem;
  color: #0b1531;
  background: var(--lamp);
  font-weight: 600;
  white-space: nowrap;
  translate: -50%;
  pointer-events: none;
}

button:not(.primary, .plain, .ghost, .danger) { border: 1px solid var(--edge); background: var(--glass) }
button:not(.primary, .plain, .danger):hover:enabled { background: var(--edge) }
dialog { border: 1px solid var(--edge); background: #101b38 }
dialog header { display: flex; align-items: center; justify-content: space-between }
dialog header h2 { margin: 0 }
dialog h2 { font: 400 1.5rem/1.25 var(--font-heading); letter-spacing: 0 }

h1 { margin: 0; font-weight: 400; letter-spacing: 0.01em }

.sidebar { display: grid; grid-template: auto 1fr / minmax(0, 1fr); padding-top: 0.6rem }

.panel {
  display: flex;
  flex-direction: column;
  gap: 0.8rem;
  justify-content: center;
  min-width: 0;
  padding-block: 0.25rem 1.25rem;
}

.notices { display: grid; gap: 0.8rem }
.notices:empty { display: none }
.notices > .alert { margin: 0 }

/* A sample of each kind of ground. */
.swatch {
  display: inline-block;
  flex: none;
  width: 0.85rem;
  height: 0.85rem;
  border-radius: 50%;
  background: #27386b;
}

.swatch-thin { background: #02040c; box-shadow: inset 0 0 0 1.5px #8d9fc0 }
.swatch-rose { background: #d1509b }
.swatch-gold { background: #d6a032 }

.swatch-dust {
  background:
    radial-gradient(circle at 30% 35%, #e2d0b2 12%, transparent 15%),
    radial-gradient(circle at 70% 45%, #e2d0b2 10%, transparent 13%),
    radial-gradient(circle at 45% 72%, #e2d0b2 11%, transparent 14%),
    #4d5068;
}
