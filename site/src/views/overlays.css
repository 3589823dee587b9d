.easel, .tools { display: grid; grid-template-columns: minmax(0, 1fr); gap: 10px }
.tools { container-type: inline-size }
.stand { width: min(100%, var(--ratio) * max(100dvh - 170px, 420px)); margin-inline: auto; padding: 0; border: 0 }
.tracing { position: absolute; inset: 0; width: 100%; height: 100% }
header { display: flex; align-items: center; justify-content: space-between }

.drawing { display: flex; align-items: end; gap: 8px }
.drawing label { flex: 1 }
p { margin: 0 }

ul { display: grid; gap: 4px; margin: 0; padding: 0; list-style: none }
li { display: grid; grid-template-columns: minmax(0, 1fr) auto; align-items: center; margin: 0; padding: 2px 4px 2px 12px; border: 1px solid var(--border); border-radius: 10px }
li.picked { border-color: var(--foreground) }
li .plain { display: flex; align-items: center; justify-content: start; gap: 8px; min-height: 34px; background: none; font-weight: 600 }
.edges { display: grid; grid-column: 1 / -1; grid-template-columns: repeat(auto-fit, minmax(5.2rem, 1fr)); gap: 8px; padding: 0 8px 10px 0 }
