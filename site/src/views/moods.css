.moods { display: inline-flex; flex-wrap: wrap; gap: 0.25rem 0.75rem }
.mood { color: var(--mood); font-size: 0.72rem; font-weight: 700; letter-spacing: 0.09em; text-transform: uppercase }

.checks { display: flex; flex-wrap: wrap; gap: 0.4rem }
.checks label { padding: 0.4rem 0.7rem; border: 1px solid var(--border); border-radius: 0.6rem; color: var(--mood) }
.checks label:has(:checked) { border-color: var(--mood); background: color-mix(in srgb, var(--mood) 14%, transparent) }
