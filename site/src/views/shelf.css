.shelf { grid-column: 1 / -1; display: flex; gap: 10px; padding-bottom: 4px; overflow-x: auto; scrollbar-width: thin }
button { flex: 0 0 auto; display: flex; align-items: center; gap: 10px; width: auto; min-width: 176px; padding: 8px 14px 8px 8px; outline-offset: -3px }
button:hover { background: var(--muted) }
button[aria-pressed="true"] { border-color: var(--primary); background: var(--muted) }
span { display: grid; text-align: start; line-height: 1.35 }
b { font: 500 1.1rem/1.4 var(--font-heading) }
small { color: var(--muted-foreground) }

.compact { gap: 6px }
.compact button { flex-direction: column; gap: 0; min-width: 0; padding: 4px 8px }
.compact b { font-size: 0.95rem }
.compact small { display: none }
