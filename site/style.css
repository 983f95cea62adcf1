@import "stet/look";

@palette { color: #f0b678; gray: cool }

/* The page is always dark, like deep water, so that the pale shells stand out. */
:root {
  color-scheme: dark;
  --background: light-dark(#fff, #081a21);
  --card: light-dark(#fff, #0f2730);
  --popover: light-dark(#fff, #12303a);
  --muted: light-dark(#fff, #15323c);
  --secondary: light-dark(#fff, #183943);
  --input: light-dark(#666, #7d989e);
  --chart-4: light-dark(#666, #7d989e);
  --accent: light-dark(#fff, #183943);
  --border: light-dark(#fff, #24454f);
  --muted-foreground: light-dark(#444, #a2bcc2);
  --radius: 10px;
  --font-heading: "Iowan Old Style", Palatino, Georgia, "Liberation Serif", serif;
  --water: radial-gradient(circle at 50% 38%, #23606b, #123843 55%, #0c252e);
}

body { background: var(--background) }
h1, h2, h3, p { margin: 0 }
h1, h2 { font-family: var(--font-heading); font-weight: 500; letter-spacing: 0 }

h3 {
  color: var(--muted-foreground);
  font: 600 0.72rem/1.4 var(--font-sans);
  letter-spacing: 0.08em;
  text-transform: uppercase;
}

.panel {
  background: var(--card);
  border: 1px solid var(--border);
  border-radius: 14px;
}

.care-graze { --care: #b9cdd1 }
.care-feast { --care: #93d977 }
.care-fast { --care: #f5b35c }
.care-chill { --care: #86ccff }
