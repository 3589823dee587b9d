label { gap: 2px; min-width: 0; margin: 0 }
label > span:first-child { color: var(--muted-foreground); font-size: 0.86rem; font-weight: 500 }
input { width: 100%; min-width: 0 }
.measure input { font-variant-numeric: tabular-nums }

.slider { display: grid; grid-template-columns: minmax(0, 1fr); gap: 0 }
