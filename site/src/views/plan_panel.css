section { display: grid; gap: 8px }
#report { min-height: 1lh; color: var(--muted-foreground); line-height: 1.3 }
#report.refusal { color: #ffb4a8 }

details { margin: 0; padding: 0; border: none }
summary { padding-block: 4px; font-size: 0.875rem }
form { display: grid; grid-template-columns: 1.4fr 1fr 1fr 1fr; gap: 8px 6px; margin-top: 4px }
form label { gap: 2px; min-width: 0; font-size: 0.75rem }
form :is(input, select) { width: 100%; min-width: 0 }
form button { grid-column: 1 / -1; width: 100% }
