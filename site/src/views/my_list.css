p, ul { margin: 0 }
ul { padding: 0; list-style: none }
li { margin: 0.15rem 0; overflow-wrap: anywhere }

.problems, .ignored, .shared { display: grid; gap: 0.4rem; padding: 0.6rem 0.8rem; border-radius: 8px; background: var(--paper) }
.problems, .ignored { border-inline-start: 3px solid var(--post-red) }
.problems header { display: flex; align-items: center; justify-content: space-between; gap: 0.5rem; color: var(--post-red) }
.ignored ul, .shared ul { max-height: 7.5rem; overflow-y: auto }
.ignored ul { display: flex; flex-wrap: wrap; column-gap: 1rem; font-weight: 700 }

.books { display: flex; flex-wrap: wrap; justify-content: space-between; gap: 0.6rem 1.5rem; margin: 0 }
dt { color: var(--muted-foreground); font-size: 0.8rem; font-weight: 400 }
dd { margin: 0; font: 700 1.3rem var(--font-heading); font-variant-numeric: lining-nums }
