.rulebook { width: min(52rem, 100vw - 1rem); max-width: none; background: var(--sheet) }
header { display: flex; align-items: center; justify-content: space-between; gap: 1rem }
h2 { margin: 0; font-size: 1.7rem }
h3 { margin: 0.8rem 0 0.25rem; color: var(--primary-text); font-size: 1.15rem }
.story { color: var(--foreground); font: italic 1.1rem/1.35 var(--font-heading) }
.pages { display: grid; grid-template-columns: repeat(auto-fit, minmax(min(18rem, 100%), 1fr)); gap: 0 2.2rem; margin: 0 }
ol { margin: 0 0 0.5rem; padding-left: 1.2rem }
.keys { display: block; columns: 2; column-gap: 1.5rem; margin-bottom: 0.5rem }
