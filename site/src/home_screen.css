.circles { display: grid; grid-template-columns: repeat(auto-fill, minmax(min(100%, 24rem), 1fr)); gap: 1rem }
.circle { display: grid; gap: .75rem; align-content: start; justify-items: start; color: inherit; text-decoration: none }
a.circle { background: linear-gradient(135deg, var(--glow), var(--card) 70%) }
a.circle:hover { border-color: var(--ring) }
.awaited { border-style: dashed; box-shadow: none }
.days { display: flex; align-items: center; gap: .375rem; color: var(--primary-text); font: 700 2rem var(--font-heading) }
