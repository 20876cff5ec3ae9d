/* The picture is as large as it can be while the controls under it stay in the window. */
main {
  display: grid;
  grid-template:
    "header header" auto
    "journey journey" auto
    "table heading" auto
    "table aside" 1fr / minmax(0, max(36rem, (100dvh - 12.5rem) * 1080 / 700)) 20.5rem;
  justify-content: center;
  gap: 0.7rem 1.6rem;
  padding: 0.8rem 1.25rem;
  outline: none;
}

header { grid-area: header; display: flex; flex-wrap: wrap; align-items: baseline; gap: 0 0.3rem }
header p { margin-right: auto; color: var(--muted-foreground); font: italic 1.02rem var(--font-heading) }
h1 { margin: 0 0.8rem 0 0; font-size: clamp(1.4rem, 3vw, 1.8rem); letter-spacing: -0.01em }
header button { align-self: center }
.heading { grid-area: heading }
.table { grid-area: table }
aside { grid-area: aside; display: grid; align-content: start; gap: 0.75rem }

.stage { position: relative; container-type: inline-size; border-radius: 14px; outline: none; box-shadow: 0 2px 14px #3a2c1030 }

@media (width < 56rem) {
  main { grid-template: "header" "journey" "heading" "table" "aside" / minmax(0, 44rem); padding-inline: 0.6rem }
  header p { display: none }
}
