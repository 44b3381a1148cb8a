.problem { flex-basis: 100%; margin: 0; color: var(--stop) }
