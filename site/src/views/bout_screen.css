.bout {
  display: grid;
  grid-template-columns: 18rem minmax(0, 1fr);
  align-items: start;
  gap: 1.4rem 2.5rem;
  outline: none;
}
aside { display: grid; gap: 1.6rem }

.center-stage {
  display: grid;
  place-content: center;
  justify-items: center;
  gap: 1.4rem;
  min-height: min(32rem, 60dvh);
  padding: 2rem 1rem;
  background: conic-gradient(from 152deg at 50% -25%, transparent, #f2b5441f 6deg 50deg, transparent 56deg);
  mask: linear-gradient(transparent, black 12%, black 85%, transparent);
  text-align: center;
}
.center-stage > :global(svg) { width: 3.5rem; height: 3.5rem; color: var(--spotlight) }

@media (max-width: 56rem) {
  .bout { grid-template-columns: minmax(0, 1fr) }
  aside { gap: 0.9rem }
}

@media (width > 56rem) {
  aside { position: sticky; top: 0.5rem; max-height: calc(100dvh - 1rem); margin: -0.4rem; padding: 0.4rem; overflow-y: auto }
}
