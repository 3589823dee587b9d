.turns { padding-inline: 8px }
header { display: flex; align-items: center; justify-content: space-between; margin-bottom: 6px; padding-left: 6px }
.arrange { width: 100%; margin-bottom: 8px }

.turns :global(ul) { gap: 2px; min-height: 0; padding: 0 }
.turns :global(li) { gap: 0; padding: 0; border: 0; border-radius: 10px; background: var(--panel); box-shadow: none }
.turns :global(li:has([aria-pressed=true].turn)) { background: var(--page); box-shadow: inset 0 0 0 1.5px var(--foreground) }

.turn { display: grid; flex: 1; grid-template-columns: auto minmax(0, 1fr); align-items: center; gap: 2px 9px; width: 100%; min-width: 0; padding: 7px 6px 7px 0; background: none; text-align: start }
.turn b { overflow: hidden; text-overflow: ellipsis; white-space: nowrap }
.turn-number { grid-row: span 2; color: var(--muted-foreground); font-size: 1.3rem; font-weight: 700 }
.details { display: flex; align-items: center; gap: 6px; overflow: hidden; white-space: nowrap }
.skipped { opacity: 0.6 }
