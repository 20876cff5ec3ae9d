.controls { display: flex; flex-wrap: wrap-reverse; align-items: start; gap: 0.5rem 1rem; margin-top: 0.75rem }
p { flex: 1 1 18rem; align-content: center; min-height: 2.1rem; font: 1.1rem/1.15 var(--font-heading) }
.link { font: inherit; text-decoration: underline }
.row { --gap: 0.4rem }
.primary { position: relative; touch-action: manipulation }

/* It turns gold as an aimed arrow does. The tag takes no room, so nothing moves between two taps. */
.aimed { background: var(--gold); box-shadow: inset 0 0 0 2px var(--primary); color: var(--ink) }

.aimed small {
  position: absolute;
  top: -0.6rem;
  padding: 0 0.45rem;
  border-radius: 1rem;
  background: var(--primary);
  color: var(--primary-foreground);
  font-size: 0.7rem;
  line-height: 1rem;
}

.for-touch { display: none }

@media (pointer: coarse) {
  .for-mouse { display: none }
  .for-touch { display: inline }
}

@media (width < 56rem) {
  .row, .row button { flex-grow: 1 }
  .row button { padding-inline: 0.4rem }
}
