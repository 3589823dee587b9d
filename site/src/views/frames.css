.frames { container-type: inline-size; display: grid; grid-template-columns: minmax(0, 1fr); gap: 12px }

/* Its height is fixed, so that the frames and the sliders stay still as the words change. */
.verdict { --color: #d18a00; display: grid; grid-template: minmax(0, 1fr) / auto minmax(0, 1fr) auto; align-items: center; gap: 4px 12px; height: 92px; padding: 6px 14px; border-radius: 10px; background: color-mix(in oklab, var(--color) 12%, var(--panel)); color: var(--foreground) }
.verdict.success { --color: var(--pass) }
.verdict.danger { --color: var(--fail) }
.verdict > :global(svg) { color: var(--color); font-size: 26px }
.verdict > div { max-height: 100%; overflow-y: auto; line-height: 1.3; overflow-wrap: anywhere }
.verdict p { margin: 0 }

@container (max-width: 470px) {
  .verdict { grid-template-columns: auto minmax(0, 1fr); height: 124px }
  .verdict > :global(:nth-child(3)) { grid-column: 2; justify-self: start; max-width: none }
}

/* Widths in proportion to the shapes make all the phones the same height. */
.handsets { display: flex; flex-wrap: wrap; justify-content: center; gap: 10px }
figure { flex: calc(var(--ratio) * 100) 1 calc(var(--ratio) * 150px + 8px); min-width: 0; max-width: calc(var(--ratio) * 440px + 8px); margin: 0 }
figcaption { display: grid; justify-items: center; gap: 2px; margin-top: 10px; color: var(--foreground); overflow-wrap: anywhere }
