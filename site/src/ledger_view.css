.book { width: min(42rem, 100vw - 1rem); max-width: none; border-left: 10px solid #8c2420; background: var(--sheet) }
header { display: flex; align-items: start; justify-content: space-between; gap: 1rem }
hgroup { flex: 1 }
.seal { width: 3.8rem; border-radius: 50%; outline: 2px dotted var(--gold); outline-offset: -5px; background: #8c2420; rotate: -8deg }
h2 { font-size: 1.7rem }
.total { color: var(--foreground); font: italic 1.15rem/1.3 var(--font-heading) }

.book :global(tr) { --row-background: var(--sheet); height: auto }
.book :global(td) { height: auto; padding-block: 0.4rem; font: 1.02rem var(--font-heading); font-variant-numeric: lining-nums }
.waiting { color: var(--muted-foreground); font-style: italic }
.at-par { color: var(--primary-text); font-weight: 700 }

/* A phone has no room for the adults and the cygnets. */
@media (width < 36rem) {
  .book { padding-inline: 0.8rem }
  .book :global(:is(th, td)) { padding-inline: 0.3rem }
  .book :global(:is(th, td):is(:nth-child(2), :nth-child(3))) { display: none }
}
