p { margin: 0 }

.earlier-bout { margin-top: 0.5rem; padding: 0.3rem 0.8rem 0.6rem; border: 1px solid var(--border); border-radius: 0.6rem }
.earlier-bout header { display: flex; align-items: center; justify-content: space-between; min-height: 2.4rem }
h3 { margin: 0; font-size: 1rem }

ol { margin: 0; padding-inline-start: 1.2rem; color: var(--muted-foreground) }
li { margin: 0 0 0.3rem; line-height: 1.25; overflow-wrap: anywhere }
cite { display: block; color: var(--foreground); font: italic 1.05rem/1.25 var(--font-heading) }

/* On a phone this goes below the poems, as the rules do. */
@media (max-width: 56rem) {
  .tournament { order: 1; margin-top: 1rem }
}
