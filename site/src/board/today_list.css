li { flex-wrap: nowrap }
.who { flex: 1; min-width: 0 }
.who strong { margin-inline-end: .625rem }
.spares { display: inline-flex; align-items: center; gap: .25rem; color: var(--gift); font-size: .8125rem; vertical-align: middle }
.state { flex: none; max-width: 35%; text-align: end; font-size: .875rem }
