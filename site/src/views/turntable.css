.turntable { position: absolute; inset: 0; border-radius: inherit; outline-offset: -3px; cursor: grab; touch-action: pan-y }
.turntable:active { cursor: grabbing }

.turntable :global(canvas) {
  position: absolute;
  inset: 76px 12px 36px;
  width: calc(100% - 24px);
  height: calc(100% - 112px);
  object-fit: contain;
  filter: drop-shadow(0 22px 16px #03121899);
}

footer { position: absolute; inset: auto 12px 10px 20px; display: flex; align-items: center; gap: 4px }
footer small { flex: 1; color: #c3d9dd }

.forecast { position: absolute; bottom: 100%; display: flex; align-items: center; gap: 12px; font-size: 0.8rem }
.forecast b { padding: 2px 10px; border-radius: 1rem; background: #b4d8f4; color: var(--background) }

@media (max-width: 720px) {
  .turntable :global(canvas) { height: calc(100% - 152px) }
}
