.parents, .clutch { display: grid; gap: 12px }
.parents { grid-template-columns: repeat(auto-fit, minmax(min(100%, 440px), 1fr)) }
.parent { --entries-across: 8; --cell: min(14px, 2.3vw); display: grid; grid-template-columns: minmax(0, 1fr); gap: 8px; padding: 14px }

header { display: flex; flex-wrap: wrap; align-items: center; gap: 8px 20px; margin-block: 14px 10px }
hgroup { flex: 1 1 18rem; display: flex; flex-flow: row wrap; align-items: baseline; gap: 0 14px }
hgroup h2 { font-size: 1.5rem }
hgroup p { margin: 0; font-size: 0.875rem }

.clutch { grid-template-columns: repeat(auto-fill, minmax(min(100%, 380px), 1fr)); margin: 0; padding: 0 }
.egg { --cell: 10px; display: grid; grid-template: auto 1fr auto / 144px 1fr; gap: 6px 14px; margin: 0; padding: 12px }
.egg :global(canvas) { grid-row: 1 / 3; width: 144px; border-radius: 8px; image-rendering: pixelated }
.egg :global(.entries) { grid-area: 2 / 2 / 4; align-self: end }
.egg small { display: block }
.mutations { color: #ff9be8; font-size: 0.8rem }
