.amounts { display: inline-grid; grid-template-columns: repeat(3, minmax(3.7rem, max-content)); gap: 0.3rem }
.muted { grid-column: 1 / -1; text-align: start }

.amount {
  padding: 0.15rem 0.45rem;
  border-radius: 4px;
  border-bottom: 2px solid var(--mark);
  background: color-mix(in oklab, var(--mark) 14%, transparent);
  color: var(--foreground);
  font-weight: 600;
  font-variant-numeric: tabular-nums;
  text-align: center;
}
