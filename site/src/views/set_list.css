ol { display: flex; flex-wrap: wrap; gap: 0.5rem; margin: 0; padding: 0; list-style: none; outline: none }
li { display: flex; flex: 1 1 100%; align-items: center; gap: 0.75rem; min-height: 2.9rem; margin: 0; padding: 0.35rem 0.9rem }
b { font: 700 1.3rem/1 var(--font-heading) }

.open { border: 1px dashed #ffffff30; border-radius: 0.3rem; color: var(--muted-foreground) }
.open[aria-current] { border-color: var(--spotlight); color: var(--spotlight) }

/* The polygon tears the tape's two ends. */
.tape {
  padding-inline-end: 0.4rem;
  background: linear-gradient(#eee1c3, #e2d2ac);
  color: var(--ink);
  clip-path: polygon(1% 0, 100% 0, 99% 22%, 100% 48%, 98.8% 74%, 99.6% 100%, 0 100%, 1.1% 76%, 0 52%, 1.2% 26%);
  rotate: -0.7deg;
}
.tape:nth-child(even) { rotate: 0.6deg }
.tape p { display: grid; flex: 1; margin: 0; line-height: 1.25; overflow-wrap: anywhere }
.tape cite { font: italic 700 1.05rem/1.15 var(--font-heading) }
.tape small { color: #5a4a33 }
.tape button { display: grid; flex: none; place-content: center; width: 2.4rem; height: 2.4rem; color: #5a4a33; outline-color: var(--ink) }

@media (max-width: 56rem) {
  ol { gap: 0.35rem }
  li { gap: 0.5rem; min-height: 2.2rem; padding-block: 0 }
  .open { flex: 1 1 auto }
  .tape small { display: none }
}

/* Two rounds share a line on a phone, so that the poems don't sink as the bout goes on. */
@media (max-width: 40rem) {
  ol { display: grid; grid-template-columns: repeat(2, minmax(0, 1fr)); gap: 0.3rem }
  li { gap: 0.4rem; min-height: 2.4rem; padding-inline-start: 0.6rem }
  b { font-size: 1.1rem }
  .tape { padding-inline-end: 0 }
  .tape cite { display: -webkit-box; overflow: hidden; font-size: 0.9rem; -webkit-box-orient: vertical; -webkit-line-clamp: 2 }
  .tape button { margin-inline-start: -0.4rem }
}
