.clauses { outline: none }
.clauses :global(li:has(.clause:focus-within)) { border-color: var(--ring) }
.preset { display: grid; padding-block: 0.25rem; text-align: start }
.preset small { color: var(--muted-foreground) }
