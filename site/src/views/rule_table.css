.entries { display: grid; grid-template-columns: repeat(var(--entries-across, 4), 1fr); gap: 4px }

.entry {
  display: grid;
  grid-template-columns: repeat(3, var(--cell, 16px));
  justify-content: center;
  gap: 1px;
  padding: 8px 0 5px;
  border-radius: 8px;
  background: var(--muted);
}

.current { outline: 2px solid var(--primary); background: var(--accent) }
i { aspect-ratio: 1; border-radius: 2px; box-shadow: inset 0 0 0 1px #fff4 }
i:nth-of-type(4) { grid-column: 2 }
.origin { grid-area: 3 / 1 / auto / -1; font-size: 0.72rem; text-align: center }
.from-mother { color: #ffc58a }
.from-father { color: #7fe0d6 }
.from-mutation { color: #ff9be8 }
.entry:has(.from-mutation) { background: #4a2c52 }
.key { display: flex; flex-wrap: wrap; gap: 0 14px; color: var(--muted-foreground); font-size: 0.8rem }
