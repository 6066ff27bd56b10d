.clause { position: relative; display: grid; flex: 1; gap: 0.25rem; min-width: 0; outline: none }
.clause > :global(.sentence:first-child) { padding-inline-end: 1.6rem }
.off :global(b) { color: var(--muted-foreground); text-decoration: line-through }

footer { display: flex; flex-wrap: wrap; align-items: center; gap: 0.45rem; min-height: 1.6rem; font-size: 0.75rem }
button { position: absolute; inset-block-start: 0; inset-inline-end: -0.3rem; color: var(--muted-foreground) }

.trace { padding: 0.1rem 0.4rem; border-radius: 4px; color: var(--muted-foreground) }
.used { background: var(--paper); color: var(--foreground); font-weight: 600 }

.reach { margin-inline-end: auto; color: var(--muted-foreground) }
.unused { color: var(--warning); font-weight: 600 }
