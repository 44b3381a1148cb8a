.finder { display: grid; gap: 1rem }

.choices {
  display: grid;
  grid-template-columns: repeat(auto-fill, minmax(min(18rem, 100%), 1fr));
  gap: 0.9rem;
  margin: 0;
  padding: 0;
  list-style: none;
}

.narrowing { display: flex; flex-wrap: wrap-reverse; align-items: center; justify-content: space-between; gap: 0.7rem }
.tally { margin: 0; color: var(--muted-foreground) }

/* The chosen mood lights the page from above. */
.wash {
  position: fixed;
  inset: 0;
  z-index: -1;
  background-color: var(--mood, var(--spotlight));
  mask: radial-gradient(70rem 38rem at 60% -6rem, #0003, transparent);
  transition: background-color 0.5s;
}
