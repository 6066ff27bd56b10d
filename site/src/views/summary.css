dl.summary { display: flex; flex-wrap: wrap; justify-content: space-between; gap: 0.8rem 1.5rem; margin: 0 }
div { display: grid; align-content: space-between; gap: 0.2rem }
dt { display: flex; color: var(--foreground); font-size: 0.85rem; font-weight: 400 }
dd { margin: 0; font: 700 1.75rem/1.15 var(--font-heading); font-variant-numeric: lining-nums }
small { color: var(--muted-foreground); font: 400 0.9rem var(--font-sans) }
