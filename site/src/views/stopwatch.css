.stopwatch {
  display: flex;
  flex-wrap: wrap;
  justify-content: center;
  gap: 0.75rem 0.5rem;
  padding: 1rem;
  border-radius: 0.8rem;
  background: var(--background);
}
p { flex-basis: 100%; margin: 0; color: var(--pace); font-size: 3.4rem; font-variant-numeric: tabular-nums; line-height: 1; text-align: center }
small { color: inherit; font-size: 0.45em }
button { min-width: 7.5rem; min-height: 2.9rem }
