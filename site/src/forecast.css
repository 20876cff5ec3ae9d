path { fill: none; stroke-linecap: round; stroke-linejoin: round }

.alarm { fill: #ffffff26; stroke: #ffffff59; stroke-width: 2 }
.phantom { fill: #fff4c259; stroke: #fff4c2; stroke-width: 3; stroke-dasharray: 8 8 }
.future-pen { fill: #a8ecff55; stroke: var(--gold); stroke-width: 5; stroke-dasharray: 12 12 }

.course path { stroke: var(--family); stroke-width: 4.5 }
.course .edging { stroke: #fffefa; stroke-width: 9 }
.drifting .shaft { stroke-dasharray: 0 8 }
