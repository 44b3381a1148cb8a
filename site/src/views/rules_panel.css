ul { margin: 0; padding: 0; color: var(--muted-foreground); list-style: none }
li { margin: 0 0 0.15rem }

/* On a phone the poems need the room, so the rules go below them. */
@media (max-width: 56rem) {
  .rules { order: 1; margin-top: 1rem }
}
