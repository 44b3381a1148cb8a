blockquote {
  margin: 0;
  padding-inline-start: 0.9rem;
  border-inline-start: 2px solid var(--spotlight);
  color: var(--foreground);
  font: italic 1.15rem/1.35 var(--font-heading);
}

.hold { margin-inline-end: auto }
