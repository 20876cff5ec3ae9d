.controls { display: flex; flex-wrap: wrap-reverse; align-items: start; gap: 0.5rem 1rem; margin-top: 0.75rem }
p { flex: 1 1 18rem; align-content: center; min-height: 2.1rem; font: 1.1rem/1.15 var(--font-heading) }
.link { font: inherit; text-decoration: underline }
.row { --gap: 0.4rem }
.row button:not(.primary) { border: 1px solid var(--rule); background: var(--sheet) }
.row button:not(.primary):enabled:hover { border-color: var(--muted-foreground) }

.for-touch { display: none }

@media (pointer: coarse) {
  .for-mouse { display: none }
  .for-touch { display: inline }
}

@media (width < 56rem) {
  .row, .row button { flex-grow: 1 }
  .row button { padding-inline: 0.4rem }
}
