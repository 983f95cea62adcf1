hgroup { display: flex; flex-flow: row wrap; align-items: baseline; gap: 0 14px; margin-bottom: 10px }
hgroup h2 { font-size: 1.5rem }
hgroup p { margin: 0; font-size: 0.875rem }

.families { display: grid; grid-template-columns: repeat(auto-fit, minmax(140px, 1fr)); gap: 12px; margin: 0 0 22px; padding: 0 }
li { display: grid; align-content: start; margin: 0; padding-bottom: 10px; overflow: hidden }
li :global(canvas), .unknown { width: 100%; aspect-ratio: 72 / 44; image-rendering: pixelated }
li b { display: flex; justify-content: space-between; padding: 8px 12px 0 }
li small { padding-inline: 12px; line-height: 1.3 }
.unknown { display: grid; place-items: center; background: var(--water); color: var(--muted-foreground); font: 2.4rem var(--font-heading) }

.snail { display: flex; align-items: center; gap: 14px; font: 1.15rem var(--font-heading) }
.snail:hover { color: var(--primary); text-decoration: underline }
