details { margin: 0; padding: 0; border: 0; font-size: 0.85rem }
summary { padding-block: 0 }
p, dl { margin: 0.6rem 0 }
dl { display: grid; grid-template-columns: 12rem minmax(0, 1fr); gap: 0.4rem 1rem }
dt { color: var(--foreground); font-weight: 700 }
dd { margin: 0 }
small { color: var(--muted-foreground); font-weight: 400 }

@media (width < 40rem) {
  dl { display: block }
  dd { margin-bottom: 0.5rem }
}
