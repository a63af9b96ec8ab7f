.chart {
  display: grid;
  gap: 0.9rem;
  padding: 1.25rem 1.25rem 1rem;
  border-radius: 1rem;
  background: var(--dusk);
  color: var(--foreground);
}

header { display: flex; flex-wrap: wrap; gap: 0.75rem; justify-content: space-between; align-items: center }
ol { margin: -0.9rem 0 0; padding: 0; list-style: none }

.day {
  display: grid;
  grid-template-columns: 13.5rem minmax(0, 1fr) 11.5rem;
  column-gap: 0.9rem;
  margin: 0;
  font-size: 0.85rem;
  line-height: 1.25;
  font-variant-numeric: tabular-nums;
}

li.day { border-top: 1px solid #ffffff14; cursor: pointer }
li.day:hover { background: #ffffff12 }
.scale-row > :global(*) { grid-column: 2 }

.name { display: grid; align-content: center; justify-items: start; padding-block: 0.15rem }
.name button { display: flex; gap: 0.4rem; align-items: center; font-weight: 600; white-space: nowrap }
.name button :global(svg) { width: 0.8rem; height: 0.8rem; opacity: 0.35 }
li.day:hover :global(svg) { opacity: 1 }
.name small { color: var(--muted-foreground); font-size: 0.72rem; overflow-wrap: anywhere }

.summary { display: flex; flex-wrap: wrap; gap: 0 0.5rem; align-content: center; justify-content: end }
.summary > span { flex-basis: 100%; text-align: end; color: var(--muted-foreground) }
.summary b { display: inline-block; min-width: 3.4rem; color: var(--foreground); font-weight: 600 }
.summary small { display: inline-flex; gap: 0.2rem; align-items: center; font-size: 0.7rem }
.summary > .time-off { font-size: 0.78rem }
.summary > .marked { color: var(--lamp) }
.alarm { color: #ff8b96 }
.too-close { grid-column: 1 / -1; order: 2; padding-block: 0.25rem; font-size: 0.78rem }

@media (max-width: 46rem) {
  .chart { padding: 1rem 0.75rem }
  .day { grid-template-columns: minmax(min-content, 1fr) auto }
  li.day { padding-block: 0.4rem }
  .day > :global(.track), .scale-row > :global(*) { grid-column: 1 / -1; order: 1 }
  .scale-row { position: sticky; top: 0; z-index: 2; background: var(--dusk) }
}
