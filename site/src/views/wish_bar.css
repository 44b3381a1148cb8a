.mood-picker { display: grid; grid-template-columns: repeat(8, 1fr); gap: 0.5rem }
.mood-any { --mood: var(--foreground) }

/* Each mood is a lighting gel, which comes on when it's tapped. */
.mood-picker button {
  display: grid;
  justify-items: center;
  gap: 0;
  padding: 0.6rem 0.2rem 0.45rem;
  border: 1px solid color-mix(in srgb, var(--mood) 35%, transparent);
  border-radius: 0.7rem;
  background: color-mix(in srgb, var(--mood) 10%, transparent);
  color: var(--mood);
  font-weight: 700;
  line-height: 1.25;
  transition: background 0.15s, box-shadow 0.15s;
}
.mood-picker small { color: inherit; font-weight: 400 }
.mood-picker button:hover { border-color: var(--mood) }
.mood-picker .no-poems { border-style: dashed; background: none; color: var(--muted-foreground) }
.mood-picker button[aria-pressed="true"] {
  background: var(--mood);
  box-shadow: 0 0 1.6rem color-mix(in srgb, var(--mood) 35%, transparent);
  color: var(--ink);
}

/* One row is too tight on a phone, and also beside the set list on a tablet. */
@media (max-width: 40rem), (56rem < width < 68rem) {
  .mood-picker { grid-template-columns: repeat(4, 1fr); gap: 0.4rem }
}

@media (max-width: 40rem) {
  .mood-picker button { padding-block: 0.3rem 0.2rem; line-height: 1.15 }
  .segmented { width: 100% }
  .segmented button { flex: 1 }
}
