.limit {
  grid-template-columns: 1fr 11rem;
  align-items: center;
  gap: 0.6rem 1rem;
  border-color: transparent;
  background: var(--navy);
  color: white;
}

label { font: 700 1.2rem var(--font-heading); color: inherit }
p { grid-column: 1 / -1; color: #ccd7ee; font-size: 0.82rem }

.input { background: var(--card); color: var(--foreground); font-size: 1.15rem }
.input input { min-width: 0; font-size: inherit; font-weight: 700; text-align: end }
