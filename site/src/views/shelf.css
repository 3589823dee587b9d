.shelf { container-type: inline-size; display: grid; grid-template-columns: minmax(0, 1fr); gap: 10px }
.shelf p { margin: 0 }
/* A grid, so that a new name can't rewrap the rows and move what's about to be clicked. */
.chips { display: grid; grid-template-columns: repeat(auto-fill, minmax(8.2rem, 1fr)); gap: 6px }
.chips button { justify-content: start; min-width: 0; border-radius: 999px }
.item span { overflow: hidden; text-overflow: ellipsis; white-space: nowrap }
.item i { flex: none; width: 10px; height: 10px; border: 2px solid var(--tone); border-radius: 3px; background: var(--tone) }
.pinned { display: flex; flex: none }
.item.off { color: var(--muted-foreground) }
.item.off i { background: none }
.item[aria-pressed=true] { border-color: var(--foreground); box-shadow: 0 0 0 1px var(--foreground) }
