text { text-anchor: middle; dominant-baseline: central }
line, rect, path { vector-effect: non-scaling-stroke }

.rulers text { fill: var(--muted-foreground) }
.rulers line { stroke: rgb(70 50 30 / 0.14) }
.rulers rect { fill: none; stroke: #6b5b4a; stroke-width: 1.5 }

.body { fill: var(--tone); stroke: var(--edge, color-mix(in oklab, var(--tone), black 35%)); stroke-width: var(--edge-width, 1) }
.label-edge { fill: #fffaf0 }
.name { fill: var(--on-tone, white); font-weight: 600 }

.tape { pointer-events: none }
.tape path { fill: var(--tape); stroke: #8a6d00; stroke-width: 0.6 }
.tape .notch { fill: #3a2e00; stroke: none }
.tape text { fill: #3a2e00; font-weight: 700 }
