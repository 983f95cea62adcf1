section { display: grid; gap: 10px }
h3 { margin-top: 6px }
.line { display: flex; gap: 8px }
.line > * { flex: 1; min-width: 0 }
.cares { display: grid; grid-template-columns: 1fr 1fr; gap: 8px }

.care {
  display: grid;
  place-content: start;
  gap: 2px;
  padding: 8px 10px;
  border: 1px solid color-mix(in srgb, var(--care) 40%, transparent);
  border-radius: var(--radius);
  background: color-mix(in srgb, var(--care) 9%, transparent);
  text-align: start;
  touch-action: manipulation;
}

.care:hover { background: color-mix(in srgb, var(--care) 20%, transparent) }
.care b { display: flex; align-items: center; gap: 6px; color: var(--care) }
.care small { color: var(--muted-foreground); font-size: 0.72rem }

#tally { display: flex; justify-content: space-around; padding-block: 10px; border-block: 1px solid var(--border) }
#tally span { display: flex; align-items: center; gap: 6px; color: var(--care) }

@media (max-width: 720px) {
  section { gap: 6px }
  h3 { margin-top: 0 }
  .cares { grid-template-columns: repeat(4, 1fr); gap: 6px }
  .care { place-content: center; min-height: 40px; padding: 0; font-size: 0.85rem }
  .care b { gap: 4px }
  .care small { display: none }
}
