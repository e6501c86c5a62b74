.today { --gap: .5rem }
li { flex-wrap: nowrap }
.who { flex: 1; min-width: 0 }
.spares { display: inline-flex; align-items: center; gap: .25rem; margin-inline-start: .625rem; color: var(--gift); font-size: .8125rem; vertical-align: middle }
.state { flex: none; max-width: 35%; text-align: end; font-size: .875rem }
