.frames { display: grid; grid-template-columns: minmax(0, 1fr); gap: 12px }

.verdict { --color: #d18a00; display: flex; flex-wrap: wrap; align-items: center; gap: 6px 12px; min-height: 82px; padding: 8px 14px; border-radius: 10px; background: color-mix(in oklab, var(--color) 12%, var(--panel)); color: var(--foreground) }
.verdict.success { --color: var(--pass) }
.verdict.danger { --color: var(--fail) }
.verdict > :global(svg) { flex: none; color: var(--color); font-size: 26px }
.verdict > div { flex: 1 1 12rem }
.verdict p { margin: 0 }

/* Widths in proportion to the shapes make all the phones the same height. */
.handsets { display: flex; flex-wrap: wrap; justify-content: center; gap: 10px }
figure { flex: calc(var(--ratio) * 100) 1 calc(var(--ratio) * 170px + 8px); min-width: 0; max-width: calc(var(--ratio) * 440px + 8px); margin: 0 }
figcaption { display: flex; flex-wrap: wrap; align-items: center; justify-content: center; gap: 2px 8px; margin-top: 10px; color: var(--foreground); overflow-wrap: anywhere }
