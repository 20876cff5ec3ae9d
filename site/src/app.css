/* The picture is as large as it can be while the controls under it stay in the window. */
main {
  display: grid;
  grid-template:
    "header header" auto
    "journey journey" auto
    "table heading" auto
    "table aside" 1fr / minmax(0, max(36rem, (100dvh - 12.5rem) * 1080 / 700)) 20.5rem;
  justify-content: center;
  gap: 0.7rem 1.6rem;
  padding: 0.8rem 1.25rem;
  outline: none;
}

header { grid-area: header; display: flex; flex-wrap: wrap; align-items: baseline; gap: 0 0.3rem }
header p { flex: 1; color: var(--muted-foreground); font: italic 1.02rem/1.1 var(--font-heading) }
h1 { margin: 0 0.8rem 0 0; font-size: clamp(1.4rem, 3vw, 1.8rem); letter-spacing: -0.01em }
header button { align-self: center; padding-inline: 0.35rem }
.heading { grid-area: heading }
.table { grid-area: table }
aside { grid-area: aside; display: grid; align-content: start; gap: 0.75rem }

/* The result's card lies over the river, and the stage grows if the card is the taller. */
.stage { position: relative; display: grid; grid-template-columns: 100%; container-type: inline-size; border-radius: 14px; outline: none; background: var(--meadow); box-shadow: 0 2px 14px #3a2c1030 }
.stage > :global(*) { grid-area: 1 / 1 }

@media (width < 72rem) {
  header p { display: none }
  h1 { margin-right: auto }
}

@media (width < 56rem) {
  main { grid-template: "header" "journey" "heading" "table" "aside" / minmax(0, 44rem); padding-inline: 0.6rem }
}

/* The header's buttons have to share one line. */
@media (width < 64rem) {
  header { column-gap: 0 }
  header button { font-size: 0.8rem }
  header button :global(svg) { display: none }
}

@media (width < 35.5rem) {
  header { justify-content: space-between }
  h1 { flex: 100% }
}

/* A phone held sideways has the figures, the buttons and the news beside the picture, and the rest
   below it. The news comes last so that it can't move a button. At 20.5rem, a square is 30 pixels. */
@media (35.5rem <= width < 64rem) and (height < 30rem) {
  main {
    grid-template:
      "header header" auto
      "journey journey" auto
      "stage figures" auto
      "stage controls" 1fr
      "heading heading" auto / minmax(20.5rem, calc((100svh - 5.75rem) * 1080 / 700)) minmax(13rem, 20rem);
    gap: 0.4rem 0.7rem;
    padding: 0 0.6rem 0.8rem;
  }

  header { align-items: center }
  h1 { font-size: clamp(min(1.4rem, 3.3vw), 3vw, 1.8rem) }
  .table, aside { display: contents }
  .stage { grid-area: stage; align-self: start }
  aside > :global(*) { grid-column: 1 / -1 }
  aside > :global(.figures) { grid-area: figures; padding: 0; border: none }
  aside > :global(.toolbox) { grid-area: figures / figures / controls / controls }
  .table :global(.controls) { grid-area: controls; flex-flow: column-reverse; align-items: stretch; margin: 0 }
  .table :global(.controls .row) { flex: none; display: grid; grid-template-columns: auto auto }
  .table :global(.controls p) { flex: auto; align-content: start; font-size: 0.95rem }
}
