.month { --mark-size: 1.375rem; display: grid; grid-template-columns: repeat(7, minmax(0, 1fr)); gap: .375rem }
.weekday { color: var(--muted-foreground); font-size: .75rem; text-align: center }

.day {
  display: flex;
  flex-direction: column;
  align-items: stretch;
  gap: .25rem;
  min-width: 0;
  min-height: 5rem;
  padding: .5rem;
  border: 1px solid var(--border);
  border-radius: var(--radius);
  background: var(--card);
}

.day:hover { border-color: var(--input) }
.day[aria-pressed=true] { border-color: var(--foreground); box-shadow: 0 0 0 1px var(--foreground) }
.day[aria-current] .date { color: var(--primary-text); font-weight: 800 }
.unplayed { background: none; color: var(--muted-foreground) }
.carried { background: var(--gift-soft) }

.top { display: flex; align-items: center; justify-content: space-between; font-size: .875rem; white-space: nowrap }
.carry { display: flex; flex-wrap: wrap; align-items: center; gap: 0 .25em; color: var(--gift); font-size: .75rem; font-weight: 650; line-height: 1.2 }
.carry span { overflow: hidden; text-overflow: ellipsis; white-space: nowrap }

/* The dots differ in shape too, for people who can't tell their colors apart. */
.dots { display: flex; flex-wrap: wrap; align-items: center; gap: 3px; margin-top: auto }
.dot { width: var(--dot-size, 9px); height: var(--dot-size, 9px); border-radius: 50% }
.dot.checked_in { background: var(--success-mark) }
.dot.covered { border-radius: 1px; background: var(--gift); rotate: 45deg; scale: .9 }
.dot.paused { height: 3px; border-radius: 1px; background: var(--input) }
.dot.missing { border: 1.5px solid var(--destructive) }

.legend { display: flex; flex-wrap: wrap; gap: .25rem 1rem; color: var(--muted-foreground); font-size: .8125rem }
.legend > span { display: flex; align-items: center; gap: .375rem }

@media (max-width: 40rem) {
  .month { --mark-size: 1rem; --dot-size: 6px; gap: 3px }
  .day { min-height: 3.5rem; padding: .25rem; border-radius: 8px }
  .carry { font-size: .625rem }
  .dots { gap: 2px }
}
