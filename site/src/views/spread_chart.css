.bands { display: grid; grid-auto-columns: minmax(0, 1fr); grid-auto-flow: column; height: 14rem }

/* An empty chart is as tall as a full one, so that nothing moves under the click that leaves a field. */
.empty { height: 14rem; margin: 0 }
.empty + .hint { visibility: hidden }

.band { display: grid; grid-template: 1fr 1.9rem / 100%; gap: 0; height: auto; padding: 0; border-radius: 6px }
.band:hover { background: var(--secondary) }
.band[aria-pressed="true"] { background: var(--selected); box-shadow: inset 0 0 0 1px var(--ring) }

.bars {
  display: flex;
  align-items: end;
  align-self: stretch;
  gap: 2px;
  padding: 1.4rem 11% 0;
  border-bottom: 1px solid var(--input);
}

.bar { position: relative; flex: 1; border-radius: 3px 3px 0 0; background: var(--mark); transition: height 0.3s }
.bar small { position: absolute; inset: auto -0.5rem 100%; font-size: 0.72rem; text-align: center }
.range { align-self: center; font-size: 0.78rem; line-height: 1.1; text-align: center; white-space: normal }

@media (width < 40rem) {
  .bars { gap: 1px; padding-inline: 6% }
  .bar small { font-size: 0.55rem }
  .range { padding-inline: 2px; font-size: 0.65rem }
}
