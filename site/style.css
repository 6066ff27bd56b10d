@import "stet/look";

@palette { color: #23437f; gray: warm }

:root {
  --font-heading: "Iowan Old Style", "Palatino Linotype", Georgia, "Liberation Serif", serif;
  --paper: light-dark(#f6f2e9, #141312);
  --navy: light-dark(#1c3260, #22386a);
  --post-red: light-dark(#c2402f, #ef8272);
}

body { background: var(--paper) }
h1, h2 { font-family: var(--font-heading); font-weight: 700 }

/* The first, second and third amounts have the same colors all over the page. */
.rung-0 { --mark: light-dark(#2f9c95, #4cc2b9) }
.rung-1 { --mark: light-dark(#3b62b8, #84a5f0) }
.rung-2 { --mark: light-dark(#d9822b, #f0a558) }

/* So do the parts of a supporter's limit. */
.kept { --mark: light-dark(#2b4376, #6f8fd6) }
.pledged { --mark: light-dark(#a3b5dc, #c5d2f0) }
.asked { --mark: light-dark(#e59a45, #f0a558) }
.limit-key { --mark: var(--post-red) }

.legend { display: flex; flex-wrap: wrap; gap: 0.2rem 1rem; margin: 0; padding: 0; font-size: 0.8rem }
.legend li { display: flex; align-items: center; gap: 0.35rem; margin: 0 }
.legend li::before { content: ""; width: 0.7rem; height: 0.7rem; border-radius: 2px; background: var(--mark) }
.legend .limit-key::before { height: 2px }

/* This is the edge of an airmail envelope. */
.desk::before {
  content: "";
  display: block;
  height: 7px;
  background: repeating-linear-gradient(
    -45deg, #c2402f 0 16px, transparent 16px 26px, #2b4a8b 26px 42px, transparent 42px 52px
  );
}

.masthead, .desk > main { width: 100%; max-width: 92rem; margin-inline: auto; padding-inline: clamp(0.75rem, 2vw, 2rem) }

.desk > main {
  display: grid;
  grid-template-columns: 26.5rem minmax(0, 1fr);
  align-items: start;
  gap: 1.25rem;
  padding-bottom: 3rem;
}

.rules, .results, .panel { display: grid; grid-template-columns: minmax(0, 1fr); gap: 1rem }

.panel {
  --background: var(--card);
  gap: 0.8rem;
  padding: 1rem 1.1rem;
  border: 1px solid var(--border);
  border-radius: 12px;
  background: var(--card);
}

.panel > header { display: flex; flex-wrap: wrap; align-items: center; gap: 0.5rem }
.panel h2 { margin: 0; margin-inline-end: auto; font-size: 1.2rem }

.supporters :is(th, td) { padding-inline: 0.4rem }

.hint { margin: 0; color: var(--muted-foreground); font-size: 0.8rem }

input:user-invalid { outline: 2px solid var(--destructive) }

/* Each column scrolls by itself, so the results stay in view while any clause is changed. */
@media screen and (width >= 72rem) and (height >= 34rem) {
  .desk { display: grid; grid-template-rows: auto auto minmax(0, 1fr); height: 100dvh }
  .desk > main { grid-template-rows: minmax(0, 1fr); align-items: stretch; padding-bottom: 0 }

  .rules, .results {
    position: relative;
    grid-auto-rows: max-content;
    padding-bottom: 1.5rem;
    overflow-y: auto;
    scrollbar-width: thin;
  }
}

/* In one column, the totals and the chart come straight after the limit. */
@media (width < 72rem) {
  .desk > main { grid-template-columns: minmax(0, 1fr); gap: 1rem }
  .rules, .results { display: contents }
  .rules > :is(.alert, .limit), .results > :not(.supporters) { order: -1 }
}
