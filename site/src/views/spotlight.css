section {
  display: grid;
  place-content: center;
  justify-items: center;
  gap: 1.4rem;
  min-height: min(32rem, 60dvh);
  padding: 3rem 2.5rem;
  background: conic-gradient(from 152deg at 50% -25%, transparent, #f2b5441f 6deg 50deg, transparent 56deg);
  mask:
    linear-gradient(transparent, black 12% 85%, transparent),
    linear-gradient(to right, transparent, black 2.5rem calc(100% - 2.5rem), transparent);
  mask-composite: intersect;
  text-align: center;
}
section > :global(svg) { width: 3.5rem; height: 3.5rem; color: var(--spotlight) }
