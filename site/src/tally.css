.eyebrow, dt { color: var(--muted-foreground); font-size: 0.72rem; letter-spacing: 0.08em; text-transform: uppercase }
h2 { margin: 0.1rem 0 0.3rem; font-size: 1.9rem; line-height: 1.1 }
h2, .eyebrow { overflow-wrap: anywhere }
.advice { color: var(--foreground); font: italic 1.05rem/1.35 var(--font-heading) }

.figures { display: flex; justify-content: space-between; margin: 0; padding-block: 0.55rem; border-block: 1px solid var(--rule) }
.figures div:last-child { text-align: right }
dd { margin: 0; font: 700 1.6rem/1.1 var(--font-heading); font-variant-numeric: lining-nums tabular-nums }

.families { display: grid; gap: 0.35rem; margin: 0; padding: 0; list-style: none }
li { display: flex; align-items: center; gap: 0.5rem; margin: 0 }
li b { flex: none; width: 1.5rem; border-radius: 50%; background: var(--family); color: #fff; font-size: 0.8rem; line-height: 1.5rem; text-align: center }
li small { color: var(--muted-foreground) }
li em { margin-left: auto; padding: 0.1rem 0.5rem; border-radius: 1rem; font-size: 0.78rem; font-style: normal }
.is-loose { box-shadow: inset 0 0 0 1px var(--rule); color: var(--muted-foreground) }
.is-penned { background: var(--gold); color: var(--ink) }
.is-counted { background: var(--family); color: #fff }

/* The card waits until the birds have settled and the count has been seen. */
.result {
  place-self: start center;
  margin-block: 2.6cqw 0;
  width: max-content;
  max-width: 94%;
  padding: clamp(0.8rem, 2.8cqw, 2rem) clamp(1rem, 5cqw, 3rem);
  border-radius: 10px;
  outline: 1px solid var(--rule);
  outline-offset: -7px;
  background: var(--sheet);
  box-shadow: 0 14px 40px #0b262d70;
  text-align: center;
  animation: arrive 0.4s 0.7s backwards;
}

.result.low { align-self: end; margin-block: 0 2.6cqw }
.result h2 { color: var(--primary-text); font-size: clamp(2rem, 6cqw, 3.2rem); font-style: italic }
.verdict { margin-bottom: 1rem; font: 1.15rem var(--font-heading) }
.result .row { justify-content: center }

@keyframes arrive {
  from { opacity: 0; scale: 0.9; pointer-events: none }
}
