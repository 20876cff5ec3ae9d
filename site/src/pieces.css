path { stroke-linecap: round; stroke-linejoin: round }

.facing { transition: scale 0.25s }
.facing.left { scale: -1 1 }
.bobbing { animation: bob 2.2s ease-in-out infinite alternate }

@keyframes bob {
  from { translate: 0 -1.5px; rotate: -1.5deg }
  to { translate: 0 1px; rotate: 1.5deg }
}

.wake { fill: #123c4630; stroke: #ffffff55; stroke-width: 2 }
.plumage { fill: #fffefa; stroke: #8fa5ad; stroke-width: 1.3 }
.feathers { fill: none; stroke: #c3d0d4; stroke-width: 1.6 }
.bill { fill: #f07f2e }
.mask { fill: #26292e }
.down { fill: #cfc8be; stroke: #77726c; stroke-width: 1.3 }
.winglet { fill: #aca398 }

.tag rect { fill: var(--family); stroke: #fffefa; stroke-width: 1.5 }
.tag text { fill: #fff; font: 700 17px var(--font-sans); text-anchor: middle }
.tag.counted rect { fill: #fffefa; stroke: var(--family) }
.tag.counted text { fill: var(--family) }

@container (width < 34rem) {
  .tag > * { scale: 1.35 }
  .boater, .boat-number { scale: 1.3 }
}

.turning { transition: rotate 0.45s ease-in-out }
.halo { fill: none; stroke: #123c4630; stroke-width: 12; transition: stroke 0.2s }
.halo.chosen { stroke: #fff4c2 }
.hull { fill: #a9632f; stroke: #542c14; stroke-width: 2.5 }
.boards { fill: #dfae6d; stroke: #7c451f; stroke-width: 1.5 }
.seams { fill: none; stroke: #c08c4e; stroke-width: 1.5 }
.thwarts { stroke: #a9632f; stroke-width: 13; stroke-linecap: butt }
.oar { transform-origin: 17px 28px; animation: pull 0.55s ease-in-out }
.loom { stroke: #f3dfb2; stroke-width: 4 }
.blade { stroke: #c22f2a; stroke-width: 9 }
.blazer { fill: #c22f2a; stroke: #7d1a17; stroke-width: 1.5 }
.boater { fill: #f9ecc0; stroke: #b39549; stroke-width: 2 }
.boat-number { fill: #3a2410; font: 700 23px var(--font-sans); text-anchor: middle }

@keyframes pull {
  25% { rotate: -25deg }
  70% { rotate: 45deg }
}
