.following {
  display: flex;
  flex-wrap: wrap;
  align-items: center;
  gap: 0.45rem 0.7rem;
  padding: 0.6rem 0.7rem;
  border-radius: 8px;
  background: var(--paper);
}

p { flex-basis: 100%; margin: 0 }
button { font-weight: 700 }
.following :global(input) { flex: 1 1 7rem; width: 7rem; height: 1.8rem; min-height: 0 }
