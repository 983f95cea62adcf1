.wallpaper { width: min(100vw - 24px, max(900px, (100dvh - 230px) * 16 / 9)); max-width: none }
header { display: flex; flex-flow: row wrap; align-items: center; gap: 8px }
h2 { flex: 1 0 auto; font-size: 1.5rem }
.sheet { display: block; max-width: 100%; max-height: max(200px, 100dvh - 260px); margin-inline: auto; border-radius: 8px }
.options { display: flex; flex-wrap: wrap; align-items: center; gap: 12px 22px }
.options select { width: auto }
.slider { flex: 1 1 7rem; gap: 0 }
