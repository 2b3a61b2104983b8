.touch {
  position: absolute;
  inset: auto 1rem var(--strip);
  display: none;
  align-items: end;
  gap: 0.6rem;
}

.pad, .thumb {
  flex: none;
  border: 2px solid rgb(255 255 255 / 0.45);
  border-radius: 50%;
  --glass: rgb(13 11 28 / 0.6);
}

.pad { position: relative; width: 8.75rem; height: 8.75rem; margin-right: auto }
.pad :global(svg) { position: absolute; inset: 0; width: 2rem; height: 2rem; margin: auto; pointer-events: none }
.pad :global(.held) { color: var(--dew) }
.pad :global(.arrow-up) { transform: translateY(-2.7rem) }
.pad :global(.arrow-right) { transform: rotate(90deg) translateY(-2.7rem) }
.pad :global(.arrow-down) { transform: rotate(180deg) translateY(-2.7rem) }
.pad :global(.arrow-left) { transform: rotate(270deg) translateY(-2.7rem) }

.thumb { display: grid; place-items: center; width: min(4.75rem, 20vw); aspect-ratio: 1; font-weight: 700 }
.thumb:last-child { margin-bottom: 3rem }
.thumb:active { background: rgb(92 200 255 / 0.6) }

@media (pointer: coarse) {
  .touch { display: flex }
}
