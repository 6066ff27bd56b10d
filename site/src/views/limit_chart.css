.skyline { position: relative; display: flex; height: 12.8rem; margin-top: 1.2rem; border-bottom: 1px solid var(--input) }

.tower { display: flex; flex: 1; flex-direction: column-reverse; cursor: pointer }
.tower span { flex: none; background: var(--mark) }
.tower:hover { background: var(--accent); filter: brightness(0.85) }

.limit-line {
  position: absolute;
  inset-inline: 0;
  border-bottom: 2px solid var(--post-red);
  color: var(--post-red);
  font-size: 0.8rem;
  font-weight: 700;
  pointer-events: none;
}
