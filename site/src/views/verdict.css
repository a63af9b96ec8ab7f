.verdict { display: flex; flex-wrap: wrap; gap: 0.5rem 2rem; justify-content: space-between; align-items: end }
p { margin: 0 }
.whose { display: flex; flex-wrap: wrap; gap: 0 0.75rem; align-items: baseline; color: #b9bfe8; font-size: 0.9rem }

.headline {
  font-family: var(--font-heading);
  font-size: clamp(1.6rem, 3vw, 2.3rem);
  line-height: 1.2;
  text-wrap: balance;
}

em { font-style: normal; color: var(--lamp); white-space: nowrap }
em.short { color: #ff8b96 }

dl { display: flex; gap: 1.5rem; margin: 0 }
dt { color: #b9bfe8; font-size: 0.75rem; font-weight: 400 }
dd { margin: 0; font-size: 1.25rem; font-weight: 600; font-variant-numeric: tabular-nums; white-space: nowrap }
