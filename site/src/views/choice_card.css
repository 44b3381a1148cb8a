.choice {
  position: relative;
  display: grid;
  grid-row: span 3;
  grid-template-rows: subgrid;
  gap: 0.5rem;
  margin: 0;
  padding: 1rem 1.1rem;
  border: 1px solid var(--border);
  border-radius: 0.8rem;
  background: var(--card);
}
.choice:hover { border-color: var(--spotlight) }
.dead-end { border-color: color-mix(in srgb, var(--stop) 60%, transparent) }

h3 { margin: 0.1rem 0 0.2rem; font: 600 1.3rem/1.2 var(--font-heading); overflow-wrap: anywhere }

/* The title's button covers the whole card, so that a hurried tap can't miss it. */
h3 button { position: static; font: inherit; text-align: start; white-space: normal }
h3 button::after { content: ""; position: absolute; inset: 0; z-index: 1 }

p { margin: 0 }
.cast { display: flex; align-items: center; gap: 0.4rem; color: var(--muted-foreground) }

footer {
  display: grid;
  align-content: start;
  gap: 0.35rem;
  padding-top: 0.7rem;
  border-top: 1px dashed var(--border);
  color: var(--muted-foreground);
  font-size: 0.85rem;
  line-height: 1.4;
  overflow-wrap: anywhere;
}
b { color: var(--foreground); font-weight: 600 }
em { color: var(--caution); font-style: normal }

.flag {
  display: flex;
  align-items: center;
  gap: 0.6rem;
  padding: 0.5rem 0.7rem;
  border-radius: 0.4rem;
  background: var(--stop);
  color: var(--ink);
}
.needs-held { background: var(--caution) }

@media (max-width: 40rem) {
  .choice { gap: 0.15rem; padding: 0.55rem 0.9rem 0.75rem }
  h3 { margin: 0; font-size: 1.2rem }
  .cast { font-size: 0.85rem; line-height: 1.3 }
  footer { padding-top: 0.4rem }
  footer:has(.flag) { padding-top: 0; border-top: 0 }
  .flag { gap: 0.3rem; padding: 0.3rem 0.35rem }
}
