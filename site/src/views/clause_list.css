.clauses { outline: none }
.preset { display: grid; padding-block: 0.25rem; text-align: start }
.preset small { color: var(--muted-foreground) }
