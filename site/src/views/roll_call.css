.poets { display: grid; gap: 0.1rem }

button { display: flex; align-items: center; gap: 0.7rem; padding: 0.4rem 0.5rem; border-radius: 0.6rem; text-align: start }
button:hover { background: var(--card) }
.who { display: grid; flex: 1; line-height: 1.25; overflow-wrap: anywhere }
.who small { color: var(--muted-foreground) }

[aria-checked="false"] b { color: var(--muted-foreground); text-decoration: line-through }
[aria-checked="false"] .portrait { opacity: 0.4; filter: grayscale(1) }

/* A lamp is lit for each appearance that's left. */
.lamps { display: flex; gap: 0.25rem }
i { width: 0.6rem; height: 0.6rem; border: 1px solid var(--input); border-radius: 50% }
.lit { border-color: var(--spotlight); background: var(--spotlight); box-shadow: 0 0 0.5rem #f2b54499 }

@media (max-width: 56rem) {
  .poets { display: flex; flex-wrap: wrap; gap: 0.4rem }
  button { flex: 1 1 auto; flex-direction: column; gap: 0.25rem; border: 1px solid var(--border); background: var(--card) }
  .portrait, .who small { display: none }
}

@media (max-width: 40rem) {
  .poets { gap: 0.3rem }
  button { gap: 0.15rem; padding-block: 0.3rem }
}
