.chart {
  display: grid;
  gap: 0.9rem;
  padding: 1.25rem 1.25rem 1rem;
  border-radius: 1rem;
  background: var(--dusk);
  color: var(--foreground);
}

header { display: flex; flex-wrap: wrap; gap: 0.75rem; justify-content: space-between; align-items: center }
ol { margin: 0; padding: 0; list-style: none }

/* The rows share their columns, so that the last is as wide as the longest figure. */
.days { display: grid; grid-template-columns: 10rem minmax(0, 1fr) 11.5rem max-content; column-gap: 0.9rem }
ol, .day, .sum { display: grid; grid-column: 1 / -1; grid-template-columns: subgrid }
.day, .sum { margin: 0; font-size: 0.85rem; line-height: 1.25; font-variant-numeric: tabular-nums }

li.day { border-top: 1px solid #ffffff14; cursor: pointer }
li.day:hover { background: #ffffff12 }
.scale-row > :global(*) { grid-column: 2 }

.name { display: grid; align-content: center; justify-items: start; padding-block: 0.15rem }
.name button { display: flex; gap: 0.4rem; align-items: center; font-weight: 600; white-space: nowrap }
.name button :global(svg) { width: 0.8rem; height: 0.8rem; opacity: 0.35 }
li.day:hover :global(svg) { opacity: 1 }
.name small { color: var(--muted-foreground); font-size: 0.72rem; overflow-wrap: anywhere }

.summary { display: flex; flex-wrap: wrap; gap: 0 0.5rem; align-content: center; justify-content: end }
.summary > span { flex-basis: 100%; text-align: end; color: var(--muted-foreground) }
.summary b { display: inline-block; min-width: 3.4rem; color: var(--foreground); font-weight: 600 }
.summary small { display: inline-flex; gap: 0.2rem; align-items: center; font-size: 0.7rem }
.summary > .time-off { font-size: 0.78rem }
.summary > .marked { color: var(--lamp) }
.alarm { color: #ff8b96 }
.too-close { grid-column: 1 / -1; order: 2; padding-block: 0.25rem; font-size: 0.78rem }

.pay { grid-column: -2; align-self: center; font-weight: 600; text-align: end; white-space: nowrap }
.sum { padding-block: 0.4rem; border-top: 1px solid #ffffff14 }
.sum .name { grid-column: 1 / -2 }
.sum b { font-weight: 600 }
.sum.total { border-top-color: #ffffff8c; font-size: 1rem }

/* A row has its name and its pay, then its times, and then its bars. */
@media (max-width: 52rem) {
  .chart { padding: 1rem 0.75rem }
  .days, ol { display: block }
  .day, .sum { grid-template-columns: minmax(min-content, 1fr) auto }
  li.day { padding-block: 0.4rem }
  .pay { align-self: start; padding-top: 0.15rem }
  .summary, .day > :global(.track), .scale-row > :global(*) { grid-column: 1 / -1; order: 1 }
  .summary { justify-content: start; align-items: center; padding-bottom: 0.2rem }
  .summary > span { flex-basis: auto; text-align: start }
  .summary b { min-width: 0 }
  .day > :global(.track) { order: 2 }
  .scale-row { position: sticky; top: 0; z-index: 2; background: var(--dusk) }
}
