@import "stet/look";

@palette { color: #e8b84f }

:root {
  --night: #0d0b1c;
  --gold: #e8b84f;
  --dew: #5cc8ff;
  --mint: #6dffb4;
  --dim: #b9b4d6;
  --glass: rgb(13 11 28 / 0.88);
  --radius: 10px;
  --strip: 1.25rem;
  --notice-room: 0rem;
  background: var(--night);
}

body { margin: 0; background: var(--night); overscroll-behavior: none }
main { position: fixed; inset: 0; margin: 0; padding: 0; color: #fffaf0; outline: none }

/* A browser that takes one finger for a scroll, a zoom or a selection keeps the others too. */
.in-play { touch-action: none; -webkit-user-select: none; user-select: none }

canvas { position: absolute; inset: 0; width: 100%; height: 100% }

kbd {
  display: inline-block;
  min-width: 1.9em;
  padding: 0.1em 0.5em;
  border: 1px solid #5d5885;
  border-bottom-width: 3px;
  border-radius: 6px;
  background: #26223f;
  color: #fffaf0;
  font: 600 0.9em/1.5 var(--font-sans);
  text-align: center;
}

kbd.shortcut { padding: 0; border: none; background: none }

/* The title and the ending take the part of the window that camera.stet leaves free. */
.screen {
  position: absolute;
  inset: 0 54% var(--notice-room) 0;
  display: flex;
  flex-direction: column;
  justify-content: safe center;
  gap: clamp(0.6rem, 3.2vh, 1.8rem);
  padding: 1rem 1vw 1rem 5vw;
  overflow-y: auto;
  animation: appear 0.7s ease-out;
}

.screen h1, .screen h2 { margin: 0; font-weight: 800; line-height: 1.04; letter-spacing: -0.03em }
.screen h1 { font-size: clamp(1.7rem, 4.9vw, 5.5rem) }
.screen h2 { font-size: clamp(1.4rem, 3.7vw, 4rem) }
.screen :is(h1, h2) span { display: block; color: var(--gold) }
.screen button { min-height: 2.9rem; padding-inline: 1.3rem; font-size: 1.05rem }
.lead { max-width: 32em; margin: 0; color: var(--dim); font-size: clamp(0.9rem, 1.4vw, 1.35rem); line-height: 1.5 }

.moves, .tally { display: flex; flex-wrap: wrap; gap: 0.8rem 2rem; margin: 0 }
.moves dt, .tally dt { margin-bottom: 0.25rem; color: var(--dim); font-size: 0.85rem }
.moves dd { display: flex; align-items: center; gap: 0.35rem; margin: 0 }
.tally dd { margin: 0; font-size: clamp(1.1rem, 2vw, 1.7rem); font-weight: 700 }

.pause { display: grid; gap: 1.1rem; width: 32rem; background: #17142e }
.pause > * { margin: 0 }

/* Only the rows scroll, so the search and Close are always at hand. */
.levels {
  display: flex;
  flex-direction: column;
  gap: 0.5rem;
  width: 38rem;
  max-width: calc(100vw - 1rem);
  max-height: min(100dvh - 1rem - var(--notice-room), 44rem);
  padding: clamp(0.5rem, 3vmin, 1.5rem);
  background: #17142e;
}

.levels:has(input) { height: 100dvh }
.levels > *, .levels h2 { margin: 0 }
.levels header { display: flex; flex-wrap: nowrap; align-items: center; justify-content: space-between; gap: 0.6rem }
.levels header :is(input, :has(input)) { min-width: 0 }
.levels .rows { --row-background: #17142e; min-height: 0; margin: 0; padding: 0; font-size: clamp(0.8rem, 3.6vw, 1rem); font-variant-numeric: tabular-nums }
.levels table { width: 100%; min-width: 0 !important; table-layout: fixed }
.levels :is(th, td) { padding: 0.3em 0.4em; background: var(--row-background); font-size: inherit; white-space: normal }
.levels th { height: auto; color: var(--dim) }
.levels td { height: 2.75rem }
.levels th:nth-child(1) { width: 3.4em }
.levels th:nth-child(3) { width: max(5.6em, min(24vw, 9em)) }
.levels th:nth-child(4) { width: 6.6em }

/* glass.stet says when it's see-through. The shadows then keep its words and icons easy to read. */
.glass {
  background: var(--glass);
  text-shadow: 0 0 2px var(--night), 0 0 2px var(--night), 0 0 2px var(--night), 0 1px 1px var(--night);
  transition: background-color 0.4s;
}

.glass[data-see-through] { --dim: #fffaf0; background: rgb(13 11 28 / 0.2); transition: none }
.glass[data-see-through] kbd { background: none }
.glass[data-see-through] svg { filter: drop-shadow(0 0 1px var(--night)) }

.skip { position: absolute; right: 1rem; bottom: max(1rem, var(--notice-room)); background: var(--glass) }

/* The notice has the strip along the bottom. The controls never reach it, and menus make room. */
.save-notice {
  position: fixed;
  inset: auto 0 0;
  margin: 0 auto;
  padding: 0 0.6em;
  border: none;
  border-radius: 8px 8px 0 0;
  color: var(--gold);
  font-size: min(0.9rem, max(0.8rem, 2vmin), 4vw);
  line-height: var(--strip);
  white-space: nowrap;
  pointer-events: none;
}

.save-notice[data-see-through] { color: #fffaf0 }

.has-notice { --notice-room: var(--strip) }
.has-notice dialog { bottom: var(--notice-room) }
.has-notice dialog:not(.levels) { max-height: calc(100dvh - var(--notice-room)) }

/* Its middle can be under the whole sponge's label, or in a wide window within six tiles of her. */
@media (orientation: landscape) { .save-notice.aside { margin-left: 0 } }
@media (min-aspect-ratio: 3/1) { .save-notice { margin-left: 0 } }

@keyframes appear { from { opacity: 0 } }

@media (orientation: portrait) {
  .screen { inset: 49% 0 var(--notice-room); gap: 1rem; padding: 0.5rem 7vw 1rem }
  .screen h1 { font-size: clamp(1.7rem, 9.5vw, 4.5rem) }
  .screen h2 { font-size: clamp(1.4rem, 7vw, 3.5rem) }
  .lead { font-size: clamp(0.95rem, 2.6vw, 1.3rem) }
}

/* On the smallest screens the words are packed tighter, so that no button has to be scrolled to. */
@media (max-height: 400px) or ((orientation: portrait) and (max-height: 640px)) {
  .screen { gap: 0.45rem; padding-block: 0.4rem }
  .screen button { min-height: 2.5rem; padding-inline: 0.8rem; font-size: 0.95rem }
  .lead { font-size: 0.85rem; line-height: 1.3 }
  .tally { gap: 0.4rem 0.9rem; line-height: 1.2 }
  .tally dt { margin: 0 }
  .pause { gap: 0.7rem; padding-block: 1rem }
}

@media (pointer: coarse) {
  .keys { display: none !important }
}
