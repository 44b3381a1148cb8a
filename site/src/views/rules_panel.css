ul { margin: 0; padding: 0; color: var(--muted-foreground); list-style: none }
li { margin: 0 0 0.15rem }

/* On a phone the poems need the room, so the rules are only shown in their form. */
@media (max-width: 56rem) {
  ul { display: none }
  .section-top { margin: 0 }
}
