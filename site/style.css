@import "stet/look";

/* The page is always dark, so that it doesn't light up the wings. */
@palette { color: #f2b544; gray: warm }

:root {
  --font-size: 15px;
  --font-heading: "Iowan Old Style", "Palatino Linotype", Palatino, Georgia, "Liberation Serif", serif;
  --spotlight: #f2b544;
  --ink: #1a1410;
  --go: #7fd6a4;
  --caution: #f2c566;
  --stop: #ff8a7a;
}

body {
  min-height: 100dvh;
  background: radial-gradient(70rem 30rem at 60% -8rem, #f2b54424, transparent) no-repeat, var(--background);
}

h2 { font-family: var(--font-heading) }
hgroup h2 { margin: 0; font-size: clamp(1.55rem, 4vw, 2.3rem); line-height: 1.15 }

.eyebrow {
  margin: 0;
  color: var(--spotlight);
  font: 700 0.75rem/1.6 var(--font-sans);
  letter-spacing: 0.12em;
  text-transform: uppercase;
}

.mood-fierce { --mood: #ff9466 }
.mood-funny { --mood: #e9dc6b }
.mood-tender { --mood: #f7a8c9 }
.mood-grieving { --mood: #9ab8f5 }
.mood-joyful { --mood: #a5e07f }
.mood-political { --mood: #6ed6d6 }
.mood-strange { --mood: #c9a5ff }

.pace-on_time { --pace: var(--go) }
.pace-in_grace { --pace: var(--caution) }
.pace-over { --pace: var(--stop) }
