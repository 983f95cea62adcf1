/* The first row's height doesn't follow the controls, or the unrolled shell would move with them. */
.tank {
  display: grid;
  grid-template: clamp(600px, 100dvh - 186px, 820px) auto / minmax(0, 1fr) 342px 360px;
  gap: 12px;
}

/* Shafts of sunlight fan out from above, and fade toward the sand. */
.stage {
  position: relative;
  overflow: hidden;
  background:
    radial-gradient(90% 22% at 50% 100%, #b9a67c38, transparent),
    linear-gradient(transparent 15%, #0f303b 88%),
    repeating-conic-gradient(at 28% -45%, #c8f7ff00 0deg, #c8f7ff14 3deg, #c8f7ff00 7deg 9deg),
    var(--water);
}

hgroup { position: absolute; z-index: 1; inset: 16px 20px auto; pointer-events: none }
hgroup h2 { font-size: 2rem }
hgroup p { margin: 0; color: #c3d9dd; font-size: 0.85rem }
.release { position: absolute; z-index: 1; top: 18px; right: 12px }
.bench { display: contents }
.notes { display: flex; flex-direction: column; gap: 10px; padding: 14px; outline: none; overflow-y: auto; scrollbar-width: thin }
.heredity { display: grid; gap: 6px; --cell: clamp(14px, 2.6dvh, min(21px, 5vw)) }
.heredity.slim { --entries-across: 8; --cell: 10px }
.age { display: flex; align-items: center; gap: 12px }
.age h3 { min-width: 7.2rem; font-variant-numeric: tabular-nums }
.age progress { flex: 1 }

@media (max-width: 1080px) {
  .tank { grid-template: 420px 600px / 342px minmax(0, 1fr) }
  .stage { grid-column: 1 / -1 }
}

/* On a phone, the unrolled shell and its controls come first, and share the screen. */
@media (max-width: 720px) {
  .tank { grid-template: auto 370px / minmax(0, 1fr) }
  .bench { display: flex; flex-direction: column; gap: 6px; order: -1 }
  .notes { gap: 6px; padding: 8px 14px 14px; overflow: visible }
}

/* The shell stays in sight while the controls scroll under it, unless it would leave them no room. */
@media (max-width: 720px) and (min-height: 620px) {
  .bench > :global(.strip) { position: sticky; z-index: 2; top: 0 }
  .notes :global(:is(button, input, select, summary)) { scroll-margin-top: 62svh }
}
