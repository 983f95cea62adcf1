.turntable { position: absolute; inset: 0; border-radius: inherit; outline-offset: -3px; cursor: grab; touch-action: pan-y }
.turntable:active { cursor: grabbing }

.turntable :global(canvas) {
  position: absolute;
  inset: 64px 12px 20px;
  width: calc(100% - 24px);
  height: calc(100% - 84px);
  object-fit: contain;
  filter: drop-shadow(0 22px 16px #03121899);
}
