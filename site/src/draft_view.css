button { touch-action: manipulation }
.squares button { min-width: 0; min-height: 0; padding: 0; border-radius: 0; background: none; box-shadow: inset 0 0 0 0.5px #12302a30; cursor: pointer }
.squares button:focus-visible { outline: 3px solid var(--gold); outline-offset: -3px; box-shadow: 0 0 0 2px var(--ink) }

@media (hover: hover) {
  .squares button:hover { background: #fff4c240 }
}

.toolbox { display: flex; flex-wrap: wrap; align-content: start; gap: 0.4rem }
input { flex: 9 1 9rem; width: auto; min-width: 0; background: var(--sheet) }
.row { --gap: 0.25rem; flex: auto }
.row button { flex: auto; padding-inline: 0.4rem }
p { flex: 100%; min-height: 2.3em; font: 1.05rem/1.15 var(--font-heading) }

.tools { flex: 100%; display: grid; grid-template-columns: repeat(5, 1fr); gap: 0.25rem }

/* The stripe has the color of what the tool puts down. */
.tools button {
  min-width: 0;
  height: auto;
  min-height: 2.5rem;
  padding: 0 0 0.25rem;
  box-shadow: inset 0 -0.3rem var(--stripe, var(--family, var(--rule)));
  font-size: 0.75rem;
  line-height: 1.1;
  white-space: normal;
  word-spacing: 100vw;
}

.toolbox .tools button[aria-pressed="true"] { border-color: var(--ink); background: var(--gold); color: var(--ink) }
.surface-bank { --stripe: #a9c47a }
.surface-still { --stripe: #5fa9a8 }
.surface-left, .surface-up, .surface-down { --stripe: #3c869f }
.timber { --stripe: #a9632f }
