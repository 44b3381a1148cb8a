header { display: flex; align-items: end; justify-content: space-between; gap: 1rem }

.title { display: grid; margin: 0; overflow-wrap: anywhere }
.title b { font: 600 1.15rem/1.25 var(--font-heading) }
.title small { color: var(--muted-foreground); font: italic 0.95rem/1.3 var(--font-heading) }
.actions { display: flex; justify-content: end }

/* On a phone each row is a card, where the timings need a line to themselves. */
section :global(td.timing-cell) { flex-basis: 100%; grid-column: 1 / -1; text-align: start }
