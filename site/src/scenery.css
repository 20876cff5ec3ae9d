path { fill: none; stroke-linecap: round; stroke-linejoin: round }

.meadow { fill: var(--meadow) }
.verge { stroke: #97b76a; stroke-width: 44 }
.mud { stroke: #e3d5a3; stroke-width: 13 }
.water { fill: #5fa9a8 }
.stream { fill: #3c869f; stroke: #3c869f70; stroke-width: 14 }
.shade { stroke: #123c4624; stroke-width: 12 }
.grid { fill: none; stroke: #ffffff17; stroke-width: 1.5 }
.coordinate { fill: #12302ab0; font: italic 19px var(--font-heading); text-anchor: middle }
.coordinate.afloat { fill: #e6f6f8 }

.ripple { stroke: #d8f3f7; stroke-width: 3; opacity: 0.35; animation: flow 3.6s linear infinite }

@keyframes flow {
  from { translate: -22px; opacity: 0.05 }
  25%, 75% { opacity: 0.4 }
  to { translate: 22px; opacity: 0.05 }
}

.pad { fill: #4f9672 }
.lily { fill: #f7d666; stroke: #fbe3ea; stroke-width: 4 }
.rope { stroke: #f3ead0a0; stroke-width: 1.5 }
.floats { stroke: #f3ead0; stroke-width: 7; stroke-dasharray: 5 20 }

.tree { --crown: #4d8049; --sunlit: #649858 }
.willow { --crown: #6f9a4b; --sunlit: #8cb35e }
.shadow { fill: #27451f38 }
.crown { fill: var(--crown) }
.sunlit { fill: var(--sunlit) }
.leaves { stroke: #27451f55; stroke-width: 2 }
.reeds { stroke: #557f3c; stroke-width: 3 }
.bulrushes { stroke: #75492a; stroke-width: 6.5 }
.tuft { stroke: #789c50; stroke-width: 2.2 }
.blossoms { stroke: #fffdf2; stroke-width: 6 }
.blossoms.yellow { stroke: #f9dd62 }
