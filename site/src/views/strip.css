.strip { display: flex; flex-direction: column; gap: 4px; min-height: 0; padding: 14px 4px 10px 14px }
.scroller { flex: 1 1 0; margin-left: -14px; padding-left: 14px; overflow: hidden auto; scrollbar-width: thin; scrollbar-gutter: stable }

/* The width is a multiple of 72, so that every cell is the same size. */
.sheet { position: relative; width: 288px; max-width: calc(100% - 22px); margin-block: 10px }
.sheet :global(canvas) { display: block; width: 100%; aspect-ratio: 72 / 361; image-rendering: pixelated }

/* The forecast is seen as if through water, which leaves its pattern clear. */
#unprinted { position: absolute; inset-inline: 0; bottom: 0 }
#unprinted::before { content: ""; position: absolute; inset: 0; background: #b4d8f4; mix-blend-mode: multiply }
#unprinted::after { content: ""; position: absolute; inset: 0 0 auto -14px; border-top: 1px solid #fff }

#unprinted b {
  position: sticky;
  top: 0;
  float: left;
  margin-left: -14px;
  padding-top: 6px;
  color: #b4d8f4;
  font: 600 0.65rem/14px var(--font-sans);
  letter-spacing: 0.08em;
  writing-mode: vertical-rl;
}

#chosen {
  position: absolute;
  inset-inline: 0;
  height: calc(100% / 361);
  box-shadow: 0 0 0 1px #fff;
  translate: 0 -50%;
  scroll-margin-block: 40px 160px;
  pointer-events: none;
}

.scroller:has(#start) { scroll-padding-bottom: 80px }

#start {
  position: sticky;
  bottom: 10px;
  margin: 0 34px 10px 12px;
  padding: 8px 12px;
  border-radius: var(--radius);
  background: var(--popover);
  text-align: center;
  text-wrap: balance;
}

#probe {
  position: absolute;
  width: 20px;
  height: 20px;
  border: 2px solid #fff;
  border-radius: 50%;
  box-shadow: 0 0 0 2px #081a21;
  translate: -50% -50%;
  pointer-events: none;
}

/* There's room for the longest reason, so that the sheet doesn't move under the pointer. */
#reason { min-height: 3lh; padding-right: 10px; line-height: 1.3 }

/* This keeps its two lines for the same reason, however the plan changes. */
#outlook { min-height: 2lh; padding-right: 10px; color: #b4d8f4; font-size: 0.8rem; line-height: 1.3 }

@media (max-width: 720px) {
  .strip { height: clamp(340px, 53svh, 560px); gap: 2px; padding-block: 6px 4px }
  #reason { font-size: 0.75rem; line-height: 1.2 }
}
