.roster { width: min(54rem, 100vw - 1rem); max-width: none; border-left: 10px solid var(--river); background: var(--sheet) }
header { display: flex; align-items: start; justify-content: space-between; gap: 1rem }
h2 { font-size: 1.7rem }

.roster :global(tr) { --row-background: var(--sheet) }
span { font: 1.02rem var(--font-heading); font-variant-numeric: lining-nums; white-space: normal }
.field-name { font-weight: 700; overflow-wrap: anywhere }
.report { overflow-wrap: anywhere }
.row { --gap: 0.3rem; flex-wrap: nowrap }

/* It stays in view, however far down the list the button was. */
.report.shown { position: sticky; bottom: 0; z-index: 2; padding-top: 0.5rem; background: var(--sheet); box-shadow: 0 1rem var(--sheet), 0 2rem var(--sheet) }

@media (width < 36rem) {
  .roster { padding-inline: 0.8rem }
  .row button { min-width: 2.75rem; padding-inline: 0.5rem }
}
