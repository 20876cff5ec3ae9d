h2 { margin: 0.1rem 0 0.3rem; font-size: 1.9rem; line-height: 1.1 }
h2, .eyebrow { overflow-wrap: anywhere }
.advice { color: var(--foreground); font: italic 1.05rem/1.35 var(--font-heading) }
