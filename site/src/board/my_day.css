.check-in { width: 100%; min-height: 3.25rem; font-size: 1.0625rem }
.done { display: flex; align-items: center; gap: .75rem; padding: .75rem 1rem; border-radius: var(--radius); background: var(--success-soft) }
.done strong { flex: 1; color: var(--success) }

.punch-card { display: grid; gap: .625rem; padding: 1rem; border-radius: var(--radius); background: var(--gift-soft); color: var(--gift) }
.punch-card small { color: inherit }
.balance { display: flex; align-items: center; gap: .5rem; font-weight: 650 }
.holes { display: grid; grid-template-columns: repeat(7, minmax(0, 2.5rem)); gap: .375rem }
.holes span { display: grid; place-items: center; aspect-ratio: 1; border: 1.5px dashed; border-radius: 50%; font-size: .8125rem }
.holes .punched { border-color: transparent; background: var(--gift); color: var(--background); transition: background .4s }
