.mark-map { display: block; width: min(100%, var(--ratio) * 400px); margin: 0 auto 12px; break-inside: avoid }
.marks :global(tr) { --row-background: var(--panel) }
.marks :global(td) { white-space: normal }

.tags { display: flex; flex-wrap: wrap; gap: 3mm; margin: 0; padding: 0; list-style: none }
.tags li { position: relative; display: grid; justify-items: center; width: 34mm; margin: 0; padding: 4mm 1mm 2mm; border: 1px dashed #6b5600; background: var(--tape); color: #2b2200; font-size: 8pt; line-height: 1.25; text-align: center; overflow-wrap: anywhere; break-inside: avoid }
.tags b { font-size: 20pt; line-height: 1.1 }
/* The arrow is a border, so that it's printed even where backgrounds aren't. */
.tags li::before { content: ""; position: absolute; top: 0; border: 2.5mm solid transparent; border-top: 0; border-bottom: 3mm solid #2b2200 }
