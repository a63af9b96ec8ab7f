.line, .difference { display: grid; line-height: 1.3 }
small { color: var(--muted-foreground); font-weight: 400 }
.payslip :global(.field) { width: 8.5rem; margin-inline-start: auto }
.amounts, .amounts label { display: grid; gap: 0.25rem }
.amounts small { font-size: 0.8rem; text-align: end }

/* Its room is kept, so that leaving the deduction's field doesn't move what she's pressing. */
.unsaid { visibility: hidden }
.payslip :global(input) { text-align: end }

.totals { display: flex; flex-wrap: wrap; gap: 0.5rem 2.5rem; justify-content: end; margin: 0; text-align: end }
dt { color: var(--muted-foreground); font-size: 0.8rem; font-weight: 400 }
dd { margin: 0; font-size: 1.25rem; font-weight: 600; font-variant-numeric: tabular-nums }
