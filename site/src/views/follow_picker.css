.following {
  display: flex;
  flex-wrap: wrap;
  align-items: center;
  gap: 0.45rem 0.7rem;
  padding: 0.6rem 0.7rem;
  border-radius: 8px;
  background: var(--paper);
}

p { flex-basis: 100%; margin: 0 }
button { font-weight: 700 }
.following > :global(:nth-child(3)) { flex: 1 1 7rem; min-width: 0 }
.following :global(input) { width: 100%; height: 1.8rem; min-height: 0 }
