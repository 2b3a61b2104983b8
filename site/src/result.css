/* It keeps to the top, so that a late jump or dash finds no button under its thumb. */
.result {
  position: absolute;
  inset: max(0.4rem, 28vh - 8rem) 0.4rem auto;
  display: grid;
  justify-items: center;
  gap: clamp(0.3rem, 1.6vh, 0.8rem);
  width: fit-content;
  margin-inline: auto;
  padding: clamp(0.5rem, 2.6vmin, 1.5rem) clamp(0.6rem, 4vmin, 2rem);
  border-radius: 14px;
  background: #17142e;
  text-align: center;
  animation: appear 0.3s;
}

.result p, .result h2 { margin: 0; line-height: 1.15 }
.muted { color: var(--dim); font-size: 0.9rem }
.outcome { display: flex; flex-wrap: wrap; align-items: baseline; justify-content: center; gap: 0.2rem 1rem }
.outcome h2 { font-size: clamp(1.8rem, 7vmin, 3rem); font-weight: 800; font-variant-numeric: tabular-nums }
.verdict { color: var(--gold); font-size: clamp(1rem, 3vmin, 1.3rem); font-weight: 700 }
.row { justify-content: center }
