.field { display: grid; grid-column: 1 / -1; grid-row: auto; gap: 0.2rem; font-variant-numeric: tabular-nums; font-weight: 400 }
input { min-width: 0; width: 100% }
small { white-space: normal; color: var(--destructive) }
