.scene { position: absolute; inset: 0; width: 100%; height: 100%; background: radial-gradient(120% 60% at 50% 25%, #8d6b58, #3d2b27) }
polygon { vector-effect: non-scaling-stroke; stroke-linejoin: round }

.host { fill: #2a1c1b; opacity: 0.55 }
.cloth { --tone: #e6d8bf }

.facet-front { fill: var(--tone) }
.facet-side { fill: color-mix(in oklab, var(--tone), black 28%) }
.facet-top { fill: color-mix(in oklab, var(--tone), white 24%) }
.cloth .facet-front { fill: color-mix(in oklab, var(--tone), #3d2b27 45%) }
.lid .facet-front { fill: color-mix(in oklab, var(--tone), black 20%) }
.lid .facet-side { fill: color-mix(in oklab, var(--tone), black 42%) }
.solid > polygon:not(.label) { stroke: rgb(0 0 0 / 0.25); stroke-width: 0.6 }

.label { fill: #fffaf0 }
.label.featured { stroke: var(--featured); stroke-width: 2 }
text { fill: color-mix(in oklab, var(--tone), black 45%); font-weight: 700; text-anchor: middle; dominant-baseline: central; text-rendering: geometricPrecision }
