.changeover { display: grid; grid-template-columns: minmax(0, 1fr); gap: 8px }
p, label { margin: 0 }
.moves { margin: 0; padding-left: 1.5em; overflow-wrap: anywhere }
.moves li { margin: 0 0 4px; line-height: 1.35 }
.moves li::marker { color: var(--muted-foreground); font-weight: 600 }
header { display: flex; align-items: center; justify-content: space-between }
.lift { font-weight: 600; overflow-wrap: anywhere }
