.inspector { display: grid; gap: 8px; padding-top: 10px; border-top: 1px solid var(--border) }
.heading { display: flex; flex-wrap: wrap; align-items: end; gap: 8px 12px }
.heading > :global(label) { flex: 1 1 8rem }

.swatches { display: flex; gap: 5px; padding-bottom: 6px }
.swatches button { width: 21px; height: 21px; min-height: 0; padding: 0; border-radius: 50%; background: var(--tone) }
.swatches [aria-pressed=true] { box-shadow: 0 0 0 2px var(--panel), 0 0 0 4px var(--foreground) }

.measures { display: grid; grid-template-columns: repeat(6, minmax(0, 1fr)); gap: 8px; align-items: end }
.actions { display: flex; flex-wrap: wrap; grid-column: 3 / -1; justify-content: end; gap: 8px }
.pin { display: flex; flex-wrap: wrap; align-items: center; gap: 0 12px }
.pin label { margin: 0 }

@container (max-width: 500px) {
  .measures { grid-template-columns: repeat(3, minmax(0, 1fr)) }
  .actions { grid-column: 1 / -1; justify-content: start }
}
