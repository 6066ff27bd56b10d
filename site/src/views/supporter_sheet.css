.working { width: min(38rem, 100vw); max-width: 100vw }

.parts, section, .detail { display: grid; grid-template-columns: minmax(0, 1fr); gap: 1.5rem }
section, .detail { gap: 0.6rem }
.detail { margin: 0; padding: 0.3rem 0 0 }

header { display: flex; flex-wrap: wrap; align-items: center; gap: 0.2rem 1rem }
.buttons { display: flex; margin-inline-start: auto }
h2 { margin: 0; font-size: 1.6rem }
h2, .code { overflow-wrap: anywhere }
h3 { margin: 0; font: 700 1.1rem var(--font-heading) }

.reply-card {
  margin: 0;
  padding: 1.1rem 1.4rem;
  border: 1.5px dashed var(--input);
  border-radius: 4px;
  background: var(--paper);
  font: 1.1rem var(--font-heading);
}

.reply-card b { color: var(--post-red); font-size: 1.5rem; font-style: italic }
.reply-card ul { display: flex; flex-wrap: wrap; gap: 0.4rem 1.8rem; margin: 0.6rem 0 0; padding: 0 }
.reply-card li { display: flex; align-items: center; gap: 0.5rem; margin: 0; font-size: 1.6rem; font-weight: 700 }
.reply-card li::before { content: ""; width: 1rem; height: 1rem; border: 1.5px solid; background: var(--card) }

.steps { margin: 0; padding: 0 }

.steps li {
  display: flex;
  flex-wrap: wrap;
  gap: 0.1rem 1rem;
  margin: 0 0 2px;
  padding: 0.35rem 0 0.35rem 0.75rem;
  border-inline-start: 3px solid var(--primary-text);
}

.steps div { flex: 1 1 16rem }
.steps small { display: block; color: var(--muted-foreground) }
.steps b { font-weight: 400; font-variant-numeric: tabular-nums }
.steps .idle { border-color: var(--border); color: var(--muted-foreground) }
.steps li:last-child { border-color: var(--post-red) }
.steps li:last-child b { font-weight: 700 }

@media (width < 40rem) {
  header :global(.status) { flex-basis: 100%; order: 1 }
}
