.masthead { display: flex; flex-wrap: wrap; align-items: center; gap: 0.75rem; padding-block: 1.1rem }
.masthead > :global(svg) { width: 2.2rem; height: 2.2rem; color: var(--post-red) }
hgroup { flex: 1 1 15rem }
h1 { font-size: 1.7rem; line-height: 1.1 }

@media (width < 40rem) {
  .row { flex: 1; justify-content: space-between; gap: 0 }
  .row button:not(.icon) { padding-inline: 0.5rem; font-size: 0.8rem }
  .row button:not(.icon) :global(svg) { display: none }
}
