.bases { display: grid; grid-template-columns: repeat(3, 1fr); gap: 0.5rem; margin: 0 }
.bases dt { color: var(--muted-foreground); font-size: 0.8rem; font-weight: 400 }
.bases dd { margin: 0; font: 700 1.3rem var(--font-heading) }

h3 { margin: 0.6rem 0 0; font: 700 1.1rem var(--font-heading) }

ul { margin: 0; padding: 0; outline: none }
li { display: flex; align-items: center; gap: 0.4rem; margin: 0; padding-block: 0.3rem; border-bottom: 1px solid var(--border) }
li p { flex: 1; margin: 0 }
.date { white-space: nowrap }
li input { width: 5.5rem; height: 1.8rem; min-height: 0; text-align: end }
