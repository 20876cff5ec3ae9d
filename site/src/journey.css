nav { position: relative; grid-area: journey; display: grid; grid-auto-flow: column; grid-auto-columns: minmax(0, 1fr) }
svg { position: absolute; width: 100%; height: 1.75rem }
path { fill: none; stroke: light-dark(#9cc8cc, #2c5762); stroke-width: 7; vector-effect: non-scaling-stroke }

button { position: relative; display: grid; justify-content: center; justify-items: center; gap: 0.1rem; padding: 0; background: none }
span { color: var(--muted-foreground); font: italic 0.88rem var(--font-heading); white-space: nowrap }

b {
  position: relative;
  display: grid;
  place-items: center;
  width: min(1.75rem, 7vw);
  aspect-ratio: 1;
  border: 2px solid var(--river);
  border-radius: 50%;
  background: var(--sheet);
  font-size: 0.78rem;
  line-height: 1;
}

button:hover b { scale: 1.12 }
.done b { background: var(--river); color: #fff }
.at-par b { border-color: #b98a14; background: var(--gold); color: var(--ink) }
.at-par b::after { content: "★"; position: absolute; top: -0.5rem; right: -0.45rem; color: var(--primary-text) }
[aria-current] b { outline: 2px solid var(--primary-text); outline-offset: 1px }
[aria-current] span { color: var(--primary-text); font-weight: 700 }

@media (width < 64rem) {
  span { display: none }
  button { align-content: start }
}
