section { display: grid; gap: 10px }
h2 { font-size: 1.75rem }
#verdict { display: flex; align-items: center; gap: 8px; padding-block: 4px 10px }
.repeats { color: #7fe0d6 }
