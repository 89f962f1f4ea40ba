.rows { display: grid; gap: .35rem }
.rows > h3 { margin: 0 }
.rows > button { justify-self: start }
.band { display: grid; grid-template-columns: 1fr 1fr 6.5rem 2rem; gap: .35rem; align-items: start }
.band > :global(.field-error) { grid-column: 1 / -1; order: 1 }
.construction { display: flex; justify-content: space-between; align-items: center; padding-inline-end: 2.35rem }
.construction > .input { flex: 0 0 6.5rem }
input { width: 100%; min-width: 0; text-align: end; font-variant-numeric: tabular-nums }
