.forecast { margin-top: .5rem; color: var(--gift); font-weight: 600 }
