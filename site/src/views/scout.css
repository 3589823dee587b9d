.clear-spots { fill: none; stroke: #0c9553; stroke-linecap: round; pointer-events: none }
.no-spot { max-width: 12rem; color: var(--foreground); font-weight: 600 }
