.finder { display: grid; gap: 1rem }

.choices {
  display: grid;
  grid-template-columns: repeat(auto-fill, minmax(min(18rem, 100%), 1fr));
  gap: 0.9rem;
  margin: 0;
  padding: 0;
  list-style: none;
}

.narrowing { display: flex; flex-wrap: wrap-reverse; align-items: center; justify-content: space-between; gap: 0.7rem }
.tally { margin: 0; color: var(--muted-foreground) }

/* The chosen mood lights the page from above. */
.wash {
  position: fixed;
  inset: 0;
  z-index: -1;
  background-color: var(--mood, var(--spotlight));
  mask: radial-gradient(70rem 38rem at 60% -6rem, #0003, transparent);
  transition: background-color 0.5s;
}

/* On a phone, the first card has to show without scrolling. */
@media (max-width: 40rem) {
  .finder { gap: 0.45rem }
  hgroup { display: flex; flex-wrap: wrap; align-items: baseline; justify-content: space-between; gap: 0 0.5rem }
  hgroup h2 { font-size: 1.15rem }
  .narrowing { gap: 0.35rem }
  .tally { font-size: 0.85rem }
}
