@import "stet/look";

/* The scarlet of the Swan Uppers' blazers. */
@palette { color: #b02a26; gray: warm }

:root {
  --font-heading: "Iowan Old Style", "Palatino Linotype", Palatino, Georgia, "Liberation Serif", serif;
  --paper: light-dark(#f7f1e1, #181f21);
  --sheet: light-dark(#fffcf3, #222b2e);
  --rule: light-dark(#ddd2b6, #3a474b);
  --river: #34798f;
  --meadow: #a9c47a;
  --gold: #ffd966;
  --ink: #2b2318;
}

html, body { background: var(--paper) }
h2, h3 { font-family: var(--font-heading) }
.eyebrow { color: var(--muted-foreground); font-size: 0.72rem; letter-spacing: 0.08em; text-transform: uppercase }

/* This grid lies exactly over the chart's squares, inside the picture's margins. */
.over-river {
  position: absolute;
  inset: calc(100% * 50 / 700) calc(100% * 40 / 1080);
  display: grid;
  grid-template: repeat(6, minmax(0, 1fr)) / repeat(10, minmax(0, 1fr));
}

.outlined-buttons button:not(.primary) { border: 1px solid var(--rule); background: var(--sheet) }
.outlined-buttons button:not(.primary):enabled:hover { border-color: var(--muted-foreground) }

.family-alder { --family: #b5372f }
.family-bulrush { --family: #5b43a8 }
.family-clover { --family: #256b35 }

@media (prefers-reduced-motion: reduce) {
  * { animation: none !important; transition: none !important }
}
