.backstage { max-width: 86rem; margin: 0 auto; padding: 0 clamp(0.9rem, 3vw, 2rem) 6rem; isolation: isolate }

.masthead { display: flex; align-items: center; gap: 0 2.5rem; padding: 0.9rem 0 1.1rem }
h1 { display: flex; flex: 0 1 18rem; align-items: center; gap: 0.5rem; margin: 0; font-size: 1.3rem; font-style: italic; white-space: nowrap }
h1 :global(svg) { color: var(--spotlight) }
.undo { margin-inline-start: auto }
.screens { margin: 0; border: 0; box-shadow: none }
.screens :global([role="tab"]) { font-weight: 600 }
main, .screen { padding: 0 }

.unreadable, .repeat, .sample { margin: 0 0 1.1rem }
.unreadable { display: flex; flex-wrap: wrap; align-items: center; gap: 0.6rem 1rem }
.unreadable p { flex: 1 1 20rem; margin: 0 }
.sample { padding: 0.4rem 0.9rem; border-radius: 0.5rem; background: #f2b54414; font-size: 0.9rem; text-align: center }

/* On a phone, the tabs move to where a thumb can reach them. */
@media (max-width: 44rem) {
  .masthead { gap: 0; padding: 0.15rem 0 }
  .sample { margin-bottom: 0.5rem; padding-block: 0.2rem }
  .screens { position: fixed; inset: auto 0 0; z-index: 2; gap: 0; border-top: 1px solid var(--border); background: var(--popover) }
  .screens :global([role="tab"]) { flex: 1; justify-content: center; min-height: 3.3rem }
  .notices { --toasts-inset: auto 1rem 4.2rem auto }
}
