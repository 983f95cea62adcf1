section { display: grid; gap: 6px }
button { touch-action: manipulation }
.day { display: flex; align-items: center; gap: 4px }
.day label { margin-right: 2px }
.day input { flex: 1 1 3rem; width: 3rem; min-width: 0; padding-inline: 2px; text-align: center }
.day .ghost { padding-inline: 6px }

/* These are dashed, so that they aren't taken for the buttons that print a row. */
.choices { display: grid; grid-template-columns: repeat(4, 1fr); gap: 6px }

.choices button {
  min-height: 34px;
  border: 1px dashed var(--care);
  border-radius: var(--radius);
  color: var(--care);
  font-size: 0.8rem;
  text-align: center;
}

.choices button:hover { background: color-mix(in srgb, var(--care) 20%, transparent) }
.choices button[aria-pressed="true"] { background: var(--care); color: var(--background) }

#report { min-height: 1lh; color: var(--muted-foreground); font-size: 0.8rem; line-height: 1.3 }
#report.refusal { color: #ffb4a8 }

details { margin: 0; padding: 0; border: none }
summary { padding-block: 4px; font-size: 0.875rem }
form { display: grid; grid-template-columns: 1.4fr 1fr 1fr 1fr; gap: 8px 6px; margin-top: 4px }
form label { gap: 2px; min-width: 0; font-size: 0.75rem }
form :is(input, select) { width: 100%; min-width: 0; font-size: 1rem }
form button { grid-column: 1 / -1; width: 100% }
