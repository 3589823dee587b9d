.shelf { container-type: inline-size; display: grid; grid-template-columns: minmax(0, 1fr); gap: 10px }
.shelf p { margin: 0 }
.chips { display: flex; flex-wrap: wrap; gap: 6px }
.item { max-width: 100%; overflow: hidden; border-radius: 999px }
.item i { flex: none; width: 10px; height: 10px; border: 2px solid var(--tone); border-radius: 3px; background: var(--tone) }
.item.off { border-style: dashed }
.item.off i { background: none }
.item[aria-pressed=true] { border-color: var(--foreground); box-shadow: 0 0 0 1px var(--foreground) }
