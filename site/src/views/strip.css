.strip { display: flex; flex-direction: column; gap: 8px; min-height: 0; padding: 14px 4px 10px 14px }
.scroller { flex: 1 1 0; overflow: hidden auto; scrollbar-width: thin; scrollbar-gutter: stable }

/* The width is a multiple of 72, so that every cell is the same size. */
.sheet { position: relative; width: 288px; max-width: calc(100% - 22px); margin-block: 6px }
.sheet :global(canvas) { display: block; width: 100%; image-rendering: pixelated }

.mark {
  position: absolute;
  left: 100%;
  display: flex;
  align-items: center;
  gap: 2px;
  color: var(--care);
  font-size: 0.75rem;
  translate: 0 -50%;
}

.mark::before { content: ""; width: 5px; border-top: 2px solid }
