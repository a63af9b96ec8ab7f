.claim { display: grid; grid-template-columns: minmax(0, 1fr) 18rem; gap: 1rem; align-items: start }
aside { order: 1; position: sticky; top: 1rem; gap: 0.6rem }
aside h3 { margin-top: 0.8rem }
ul { margin: 0; padding-inline-start: 1.1rem }
li + li { margin-top: 0.35rem }
.checklist { color: var(--muted-foreground); font-size: 0.88rem }

.paper {
  display: grid;
  gap: 1.2rem;
  padding: clamp(1rem, 5vw, 3.25rem);
  border: 1px solid var(--border);
  border-radius: 0.35rem;
  background: white;
  color: var(--foreground);
  box-shadow: 0 12px 32px -18px #1b1e4560;
  font-variant-numeric: tabular-nums;
  overflow-wrap: anywhere;
}

.paper h2 { font-size: 2rem; font-weight: 400 }
.paper h3 { font-size: 1.1rem }
.paper p, dl, dt, dd { margin: 0 }
dl { display: grid; grid-template-columns: auto 1fr; gap: 0.15rem 1.5rem }
dt { color: var(--muted-foreground); font-size: inherit; font-weight: 400; white-space: nowrap }
.request { font-family: var(--font-heading); font-size: 1.2rem; line-height: 1.45 }

section { display: grid; gap: 0.35rem; padding-top: 1rem; border-top: 1px solid var(--border); break-inside: avoid }
.difference h3 { display: flex; flex-wrap: wrap; gap: 0 1rem; justify-content: space-between }
.short { color: var(--destructive) }

.hours {
  display: grid;
  grid-template-columns: minmax(0, 1fr) minmax(0, 1.1fr) 6.5rem;
  gap: 0 0.75rem;
  padding: 0.35rem 0.6rem;
  border-radius: 0.35rem;
  background: #f5f4fb;
  font-size: 0.88rem;
}

.hours b { font-weight: 600 }
.amount { text-align: end; white-space: nowrap }

@media screen and (max-width: 60rem) {
  .claim { grid-template-columns: minmax(0, 1fr) }
  aside { position: static; order: 0 }
  .hours { grid-template-columns: minmax(0, 1fr) auto }
  .hours b { grid-column: 1 / -1 }
}

@media print {
  .claim { display: block }
  .paper { padding: 0; border: 0; box-shadow: none }
}
