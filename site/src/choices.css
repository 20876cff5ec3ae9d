section { padding-top: 0.7rem; border-top: 1px solid var(--rule) }
h3 { margin: 0 0 0.2rem; font-size: 1.05rem }
p { color: var(--muted-foreground); font-size: 0.8rem; line-height: 1.35 }

.order { display: grid; grid-template-columns: 7.2rem 1fr; align-items: center; gap: 0.8rem }

/* Up to three diagrams keep their full size, and more than that share the row. */
.choices div { display: grid; grid-auto-flow: column; grid-auto-columns: minmax(0, 6.4rem); gap: 0.5rem }
figure { margin: 0.2rem 0 }
figcaption { color: var(--foreground); font-size: 0.78rem; text-align: center }

svg { display: block; width: 100%; height: auto }
rect { fill: var(--river) }
text { fill: #fff; font: 600 11px var(--font-sans); text-anchor: middle }
circle { fill: none; stroke: #fff }
.blocked rect { fill: var(--rule); opacity: 0.6 }
.picked rect { fill: var(--family); stroke: var(--foreground); stroke-width: 1.5 }
.tied rect { fill: var(--gold) }
.home rect { fill: #fffefa; stroke: var(--river) }
.tied text, .home text { fill: var(--ink) }
