.backstage { max-width: 86rem; margin: 0 auto; padding: 0 clamp(0.9rem, 3vw, 2rem) 6rem; background: none }

.masthead { display: flex; align-items: center; gap: 2rem; padding: 1rem 0 1.75rem }
h1 { display: flex; align-items: center; gap: 0.5rem; margin: 0; font-size: 1.3rem; font-style: italic; white-space: nowrap }
h1 :global(svg) { color: var(--spotlight) }
main { padding: 0 }
.undo { margin-inline-start: auto }
