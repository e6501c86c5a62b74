.board { display: grid; grid-template-columns: minmax(0, 1fr); gap: 1.25rem; align-items: start }

@media (min-width: 54rem) {
  .board { grid-template-columns: 22rem minmax(0, 1fr) }
}
