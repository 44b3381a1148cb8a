.runs { display: flex; flex-wrap: wrap; gap: 0.4rem; margin: 0; padding: 0; list-style: none; outline: none }
.runs li {
  display: flex;
  align-items: center;
  margin: 0;
  padding-inline-start: 0.7rem;
  border-radius: 0.5rem;
  background: color-mix(in srgb, var(--pace) 14%, transparent);
  color: var(--pace);
  font-weight: 600;
  font-variant-numeric: tabular-nums;
}
