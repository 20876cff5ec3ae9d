/* The card waits until the birds have settled and the count has been seen. */
.result {
  place-self: start center;
  margin-block: 2.6cqw 0;
  width: max-content;
  max-width: 94%;
  padding: clamp(0.8rem, 2.8cqw, 2rem) clamp(1rem, 5cqw, 3rem);
  border-radius: 10px;
  outline: 1px solid var(--rule);
  outline-offset: -7px;
  background: var(--sheet);
  box-shadow: 0 14px 40px #0b262d70;
  text-align: center;
  animation: arrive 0.4s 0.7s backwards;
}

.result.low { align-self: end; margin-block: 0 2.6cqw }
.result :global(h2) { color: var(--primary-text); font-size: clamp(2rem, 6cqw, 3.2rem); font-style: italic }
.verdict { margin-bottom: 1rem; font: 1.15rem var(--font-heading) }
.result .row { justify-content: center }

@keyframes arrive {
  from { opacity: 0; scale: 0.9; pointer-events: none }
}
