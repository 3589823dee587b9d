.clear-spots { fill: none; stroke: #0c9553; stroke-linecap: round; pointer-events: none }
.no-spot { flex: 0 1 11rem; color: var(--foreground); font-weight: 600 }
