.tank {
  display: grid;
  grid-template: minmax(min(100dvh - 210px, 820px), auto) auto / minmax(0, 1fr) 342px 360px;
  gap: 12px;
}

.stage { position: relative; overflow: hidden; background: var(--water) }
hgroup { position: absolute; z-index: 1; inset: 16px 20px auto; pointer-events: none }
hgroup h2 { font-size: 2rem }
hgroup p { margin: 0; color: #c3d9dd; font-size: 0.85rem }
.release { position: absolute; z-index: 1; top: 18px; right: 12px }
.notes { display: flex; flex-direction: column; gap: 14px; padding: 14px; outline: none }
.heredity { display: grid; gap: 6px; margin-top: auto }
.age { display: flex; align-items: center; gap: 12px }
.age h3 { min-width: 7.2rem; font-variant-numeric: tabular-nums }
.age progress { flex: 1 }

@media (max-width: 1080px) {
  .tank { grid-template: 420px minmax(480px, auto) / 342px minmax(0, 1fr) }
  .stage { grid-column: 1 / -1 }
}

@media (max-width: 720px) {
  .tank { grid-template: 400px 260px / minmax(0, 1fr) }
}
