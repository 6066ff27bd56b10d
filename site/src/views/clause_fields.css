.sentence { display: flex; flex-wrap: wrap; align-items: center; gap: 0.3rem; min-height: 1.8rem }

b { font: 700 1.05rem var(--font-heading) }

input, select { width: auto; height: 1.8rem; min-height: 0; padding-block: 0; padding-inline-start: 0.45rem; font-weight: 600 }
input { width: 3.2rem; padding-inline-end: 0.45rem; text-align: center }

@media (width < 40rem) {
  .sentence { gap: 0.2rem; font-size: 0.8rem }
  b { font-size: 0.95rem }
}

@supports (field-sizing: content) {
  input, select { width: auto; min-width: 2.6rem; max-width: 100%; field-sizing: content }
}
