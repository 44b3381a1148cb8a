.team { display: grid; gap: 2.5rem; max-width: 40rem; margin: 0 auto }
