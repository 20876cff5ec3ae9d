.figures { display: flex; justify-content: space-between; margin: 0; padding-block: 0.55rem; border-block: 1px solid var(--rule) }
.figures div:last-child { text-align: right }
dd { margin: 0; font: 700 1.6rem/1.1 var(--font-heading); font-variant-numeric: lining-nums tabular-nums }

.families { display: grid; gap: 0.35rem; margin: 0; padding: 0; list-style: none }
li { display: flex; align-items: center; gap: 0.5rem; margin: 0 }
li b { flex: none; width: 1.5rem; border-radius: 50%; background: var(--family); color: #fff; font-size: 0.8rem; line-height: 1.5rem; text-align: center }
li small { color: var(--muted-foreground) }
li em { margin-left: auto; padding: 0.1rem 0.5rem; border-radius: 1rem; font-size: 0.78rem; font-style: normal }
.is-loose { box-shadow: inset 0 0 0 1px var(--rule); color: var(--muted-foreground) }
.is-penned { background: var(--gold); color: var(--ink) }
.is-counted { background: var(--family); color: #fff }
