.limit {
  grid-template-columns: 1fr 11rem;
  align-items: center;
  gap: 0.6rem 1rem;
  border-color: transparent;
  background: var(--navy);
  color: white;
}

label { font: 700 1.2rem var(--font-heading); color: inherit }
p { grid-area: 2 / 1 / auto / -1; margin: 0; color: #ccd7ee; font-size: 0.82rem }

/* The two share a place, so that nothing moves under the click that leaves the field. */
.refusal { color: #ffd0c7; font-weight: 700 }
.limit:has(:user-invalid) .about, .limit:not(:has(:user-invalid)) .refusal { visibility: hidden }

.input { background: var(--card); color: var(--foreground); font-size: 1.15rem }
.input .number { min-width: 0; font-size: inherit; font-weight: 700; text-align: end }
