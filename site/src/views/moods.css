.moods { display: inline-flex; flex-wrap: wrap; gap: 0.25rem 0.75rem }
.mood { color: var(--mood); font-size: 0.72rem; font-weight: 700; letter-spacing: 0.09em; text-transform: uppercase }
