.day-dialog { width: min(58rem, 100% - 1.5rem); max-width: none }
.halves { display: grid; grid-template-columns: minmax(0, 21.5rem) minmax(0, 1fr); gap: 1.5rem }
.approval { display: grid; grid-template-columns: minmax(0, 1fr) 6rem; gap: 0.6rem }

.preview {
  display: grid;
  gap: 0.75rem;
  align-content: start;
  padding: 1rem;
  border-radius: 0.75rem;
  background: var(--dusk);
  color: var(--foreground);
  font-size: 0.85rem;
  font-variant-numeric: tabular-nums;
}

.preview p, ol { margin: 0; padding: 0 }
li { display: flex; gap: 1rem; justify-content: space-between; margin: 0; padding-block: 0.4rem }
li + li { border-top: 1px solid #ffffff1c }
li small { display: block; color: var(--muted-foreground) }
li .badge { margin-inline-start: 0.5rem }
li > span { white-space: nowrap }

@media (max-width: 46rem) { .halves { grid-template-columns: minmax(0, 1fr) } }
