section { display: grid; gap: 6px }
button { touch-action: manipulation }
.day { display: flex; flex-wrap: wrap; align-items: center; gap: 2px }
.day label { display: block; margin-right: 2px }
.day input { flex: 1 1 2rem; width: 2rem; min-width: 0; padding-inline: 0; text-align: center }

/* A phone's first screen has no room for another row, so Clear plan takes two lines in this one. */
.day .small { align-self: stretch; width: min-content; height: auto; padding: 0 5px; line-height: 1.1; white-space: normal }

/* These are dashed, so that they aren't taken for the buttons that print a row. */
.choices { display: grid; grid-template-columns: repeat(4, 1fr); gap: 6px }

.choices button {
  min-height: 34px;
  border: 1px dashed var(--care);
  border-radius: var(--radius);
  color: var(--care);
  font-size: 0.8rem;
  text-align: center;
}

.choices button:hover { background: color-mix(in srgb, var(--care) 20%, transparent) }
.choices button[aria-pressed="true"] { background: var(--care); color: var(--background) }

#report { min-height: 1lh; color: var(--muted-foreground); font-size: 0.8rem; line-height: 1.3 }
#report.refusal { color: #ffb4a8 }

details { margin: 0; padding: 0; border: none }
summary { padding-block: 4px; font-size: 0.875rem }
form { display: grid; grid-template-columns: 1.4fr 1fr 1fr 1fr; gap: 8px 6px; margin-top: 4px }
form label { gap: 2px; min-width: 0; font-size: 0.75rem }
form :is(input, select) { width: 100%; min-width: 0; font-size: 1rem }
form button { grid-column: 1 / -1; width: 100% }
