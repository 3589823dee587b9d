.sketch { position: absolute; inset: 0; width: 100%; height: 100%; cursor: crosshair; touch-action: none }
rect, path { vector-effect: non-scaling-stroke }
rect { fill: transparent; stroke: rgb(255 255 255 / 0.6); cursor: move }
rect.picked { stroke: var(--tape); stroke-width: 2.5 }
.handle { stroke: var(--tape); stroke-width: 14; stroke-linecap: round; cursor: crosshair }
