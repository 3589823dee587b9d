.shapes { display: grid; grid-template-columns: minmax(0, 1fr); gap: 8px }
p { margin: 0 }
ul { margin: 0 -6px; padding: 0; list-style: none }
li { display: flex; align-items: center; gap: 10px; margin: 0; padding-left: 10px; border-radius: 10px }
li.open { background: var(--page); box-shadow: inset 0 0 0 1.5px var(--foreground) }
li button { display: flex; flex: 1; align-items: center; justify-content: start; gap: 10px; min-width: 0; padding: 8px 0; background: none; text-align: start }
li span { display: grid; overflow-wrap: anywhere }
li i { flex: none; width: calc(var(--ratio) * 34px); height: 34px; margin-inline: calc((0.7 - var(--ratio)) * 17px); border: 2px solid currentColor; border-radius: 5px }
