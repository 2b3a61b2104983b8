/* Each part has a cell of its own, so that none can cover another. She's in the middle. */
.hud {
  --gap: 0.4rem;
  position: absolute;
  inset: 0.75rem;
  display: grid;
  grid-template:
    "place banner corner" auto
    "advice advice advice" 1fr / minmax(max-content, 1fr) auto minmax(max-content, 1fr);
  align-items: start;
  gap: var(--gap);
  font-size: clamp(0.8rem, min(4vmin, 2.25vmax), 1rem);
  pointer-events: none;
}

.plate { margin: 0; padding: 0.5em 0.9em; border-radius: 12px }

.place { grid-area: place; justify-self: start; max-width: 32vw; animation: appear 0.5s }
.place h1 { margin: 0; font-size: 1.05em; line-height: 1.3 }
.place p { margin: 0; color: var(--dim); font-size: 0.85em }

.corner { grid-area: corner; justify-self: end; display: flex; align-items: start; gap: var(--gap); animation: appear 0.5s }
.corner :global(button) { flex: none; width: 2.4rem; height: 2.4rem; border: none; border-radius: 12px; pointer-events: auto }

.score { display: flex; align-items: center; gap: 0.75em; font-weight: 600; font-variant-numeric: tabular-nums }
.times { display: grid; justify-items: end }
.best { color: var(--dim); font-size: 0.9em; font-weight: 400 }
.drops { display: flex; color: #6c6794 }
.drops :global(svg) { width: 1.3em; height: 1.3em }
.drops :global(.gathered) { color: var(--dew); fill: var(--dew) }

.banner {
  grid-area: banner;
  justify-self: center;
  font-size: clamp(0.95em, 1.7vw, 1.4em);
  font-weight: 700;
  text-align: center;
  animation: appear 0.3s;
}

.banner p { margin: 0 }
.banner progress { display: block; width: 100%; height: 5px; margin-block: 0.4em 0.2em }

/* Long advice wraps, and doesn't widen the columns. */
.advice { grid-area: advice; align-self: end; display: flex; justify-content: center; margin-bottom: 0.75rem; contain: inline-size }
.advice p { display: flex; align-items: center; gap: 0.7em; font-size: clamp(0.9em, 1.4vw, 1.15em); animation: appear 0.4s }
.keys { display: flex; gap: 0.3em }
.keys:empty { display: none }

/* The advice keeps clear of the thumbs. */
@media (pointer: coarse) { .advice { margin-inline: 11.25rem } }

/* These windows have too little room above and below her for that, so the words are packed tighter. */
@media not ((min-width: 800px) and (min-height: 600px) and (max-aspect-ratio: 9/4)) {
  .hud { --gap: 0.3em; inset: var(--gap); line-height: 1.2 }
  .plate { padding: 0.3em 0.45em; border-radius: 8px }
  .corner :global(button) { border-radius: 8px }
  .place { max-width: none }
  .place h1 { font-size: 1em }
  .place p { font-size: 0.9em }
  .score { flex-direction: column; gap: 0.1em }
  .times { justify-items: center }
  .drops :global(svg) { width: 1.15em; height: 1.15em }
  .banner progress { margin-block: 0.2em 0.1em }
  .advice { margin: 0 }
  .advice p { gap: 0.3em 0.7em; font-size: 1em }

  @media (orientation: portrait) {
    .hud { grid-template: "place corner" auto "advice advice" auto "banner banner" 1fr / 1fr auto }
  }

  /* A column at each side stops seven tiles short of the middle. camera.stet has a tile's size. */
  @media (orientation: landscape) {
    .hud { grid-template: "place corner" auto "banner advice" 1fr / 1fr auto }
    .banner, .advice { max-width: calc(50vw - 7 * max(100vw / 26, 23px) - var(--gap)) }
    .banner { justify-self: start }
    .advice { place-self: start end; contain: none }
    .advice p { flex-wrap: wrap }
  }
}
