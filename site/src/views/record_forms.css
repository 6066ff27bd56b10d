form { display: grid; grid-template-columns: 1fr 1fr 6.5rem; align-items: end; gap: 0.5rem }
form button { align-self: end; width: 100%; margin: 0 }
.refusal { grid-column: 1 / -1; margin: 0; color: var(--post-red); font-size: 0.8rem }
label { min-width: 0; font-size: 0.8rem }
label input { width: 100% }

@media (width < 40rem) {
  form:has([type=date]) { grid-template-columns: 1fr 8rem auto }
}
