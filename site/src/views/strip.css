.strip { display: flex; flex-direction: column; gap: 4px; min-height: 0; padding: 14px 4px 10px 14px }
.scroller { flex: 1 1 0; overflow: hidden auto; scrollbar-width: thin; scrollbar-gutter: stable }

/* The width is a multiple of 72, so that every cell is the same size. */
.sheet { position: relative; width: 288px; max-width: calc(100% - 22px); margin-block: 10px }
.sheet :global(canvas) { display: block; width: 100%; image-rendering: pixelated }

.mark {
  position: absolute;
  left: 100%;
  display: flex;
  align-items: center;
  gap: 2px;
  color: var(--care);
  font-size: 0.75rem;
  translate: 0 -50%;
}

.mark::before { content: ""; width: 5px; border-top: 2px solid }

#start { margin: 32px 34px 0 12px; text-align: center; text-wrap: balance }

#probe {
  position: absolute;
  width: 20px;
  height: 20px;
  border: 2px solid #fff;
  border-radius: 50%;
  box-shadow: 0 0 0 2px #081a21;
  translate: -50% -50%;
  pointer-events: none;
}

/* There's room for the longest reason, so that the sheet doesn't move under the pointer. */
#reason { min-height: 3lh; padding-right: 10px; line-height: 1.3 }
