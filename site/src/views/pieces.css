.piece { cursor: grab; outline: none; filter: drop-shadow(0 2px 3px rgb(40 25 10 / 0.3)) }
.piece.picked { --edge: #1c1917; --edge-width: 2.5 }
.piece:focus-visible { --edge: #1a6dff; --edge-width: 3.5 }

.star circle { fill: var(--fail); stroke: white; stroke-width: 1.5 }
.star.passing circle { fill: var(--pass) }
.star path { fill: white }

.was, .ghost-piece line { fill: none; stroke: color-mix(in oklab, var(--tone), black 20%); stroke-width: 1.5; stroke-dasharray: 5 4; vector-effect: non-scaling-stroke }
