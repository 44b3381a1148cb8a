@import "stet/look";

/* The page is always dark, so that it doesn't light up the wings. */
@palette { color: #f2b544; gray: warm }

:root {
  --font-size: 15px;
  --font-heading: "Iowan Old Style", "Palatino Linotype", Palatino, Georgia, "Liberation Serif", serif;
  --spotlight: #f2b544;
  --ink: #1a1410;
  --go: #7fd6a4;
  --caution: #f2c566;
  --stop: #ff8a7a;
}

h2 { font-family: var(--font-heading) }
hgroup h2 { margin: 0; font-size: clamp(1.55rem, 4vw, 2.3rem); line-height: 1.15 }

.eyebrow {
  margin: 0;
  color: var(--spotlight);
  font: 700 0.75rem/1.6 var(--font-sans);
  letter-spacing: 0.12em;
  text-transform: uppercase;
}

.mood-fierce { --mood: #ff9466 }
.mood-funny { --mood: #e9dc6b }
.mood-tender { --mood: #f7a8c9 }
.mood-grieving { --mood: #9ab8f5 }
.mood-joyful { --mood: #a5e07f }
.mood-political { --mood: #6ed6d6 }
.mood-strange { --mood: #c9a5ff }

.pace-on_time { --pace: var(--go) }
.pace-in_grace { --pace: var(--caution) }
.pace-over { --pace: var(--stop) }

.section-top { display: flex; align-items: baseline; justify-content: space-between; gap: 1rem; margin-bottom: 0.5rem }
.section-top :is(button, small) { color: var(--muted-foreground); font-size: 0.85rem }

/* A poem's moods or title, and then its label. */
.tags { display: flex; flex-wrap: wrap; align-items: center; gap: 0.1rem 0.75rem; min-height: 1.4rem }

/* A list of titles, each with a remark at the end of its line. */
.ledger { margin: 0; padding: 0; list-style: none }
.ledger li {
  display: flex;
  flex-wrap: wrap;
  align-items: baseline;
  justify-content: space-between;
  gap: 0 1rem;
  margin: 0;
  padding: 0.4rem 0;
  overflow-wrap: anywhere;
}
.ledger li + li { border-top: 1px solid var(--border) }
.ledger span:not(.badge) { font: 1.08rem/1.3 var(--font-heading) }
.ledger small { color: var(--muted-foreground) }

dialog { overflow-wrap: anywhere }
dialog:has(.dialog-buttons) { width: 35rem; padding-bottom: 0 }
dialog hgroup { outline: none }
dialog h2 { font-size: 1.7rem }

/* A dialog's buttons stay in reach while the rest of it scrolls. */
.dialog-buttons {
  position: sticky;
  bottom: 0;
  display: flex;
  flex-wrap: wrap;
  justify-content: end;
  gap: 0.5rem;
  margin: 0;
  padding: 1rem 0 1.25rem;
  background: var(--popover);
}
.dialog-buttons button { min-height: 2.9rem }

@media (max-width: 40rem) {
  .section-top { gap: 0.75rem; margin-bottom: 0.25rem }
  .ledger li { flex-direction: column }
  .dialog-buttons button { flex: 1 1 auto }
}

/* A form that is one field and its button. */
.one-line { display: flex; flex-flow: row wrap; align-items: end; gap: 0.5rem; max-width: none }
.one-line label { flex: 1 1 8rem }
.one-line button { align-self: end }
