.hud {
  position: absolute;
  inset: 0.75rem 0.75rem auto;
  display: flex;
  align-items: start;
  justify-content: space-between;
  gap: 0.5rem;
  animation: appear 0.5s;
}

.hud .row { flex-wrap: nowrap; align-items: start; gap: 0.4rem }
.hud :global(button) { width: 2.4rem; height: 2.4rem; border: none; border-radius: 12px; background: var(--glass) }

.plate { margin: 0; padding: 0.5rem 0.9rem; border-radius: 12px; background: var(--glass) }

.place h1 { margin: 0; font-size: 1.05rem; line-height: 1.3 }
.place p { margin: 0; color: var(--dim); font-size: 0.85rem }

.score { display: flex; align-items: center; gap: 0.75rem; font-weight: 600; font-variant-numeric: tabular-nums }
.drops { display: flex; color: #6c6794 }
.drops :global(svg) { width: 1.3rem; height: 1.3rem }
.drops :global(.gathered) { color: var(--dew); fill: var(--dew) }

.banner {
  position: absolute;
  inset: 15% 1rem auto;
  width: fit-content;
  margin-inline: auto;
  font-size: clamp(0.95rem, 1.7vw, 1.4rem);
  font-weight: 700;
  text-align: center;
  animation: appear 0.3s;
}

.banner p { margin: 0 }
.banner progress { display: block; width: 100%; height: 5px; margin-block: 0.4rem 0.2rem }

.advice { position: absolute; inset: auto 1rem 1.5rem; display: flex; justify-content: center; pointer-events: none }
.advice p { display: flex; align-items: center; gap: 0.7rem; font-size: clamp(0.9rem, 1.4vw, 1.15rem); animation: appear 0.4s }
.keys { display: flex; gap: 0.3rem }
.keys:empty { display: none }

@media (max-width: 520px) {
  .plate { padding-inline: 0.6rem }
  .place h1 { font-size: 0.9rem }
  .place p { font-size: 0.72rem }
  .score { flex-direction: column; gap: 0.1rem }
}

/* The advice keeps clear of the thumbs. */
@media (pointer: coarse) and (orientation: portrait) { .advice { bottom: 11rem } }
@media (pointer: coarse) and (orientation: landscape) { .advice { inset-inline: 12rem } }
