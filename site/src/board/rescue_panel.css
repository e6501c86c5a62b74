.rescue {
  display: grid;
  grid-template-columns: repeat(auto-fit, minmax(min(100%, 20rem), 1fr));
  align-items: center;
  gap: 1rem 2rem;
  border-color: color-mix(in srgb, var(--gift) 35%, transparent);
  background: var(--gift-soft);
}

.rescue.lost { border-color: var(--border); background: var(--muted) }
ul { display: grid; gap: .5rem; margin: 0; padding: 0 }
li { display: flex; align-items: center; gap: .75rem; margin: 0; padding: .625rem .875rem; border-radius: var(--radius); background: var(--card) }
li > div { display: grid; flex: 1 }
