.sheet-tools, .run-sheet { max-width: 820px; margin-inline: auto }
.sheet-tools { display: flex; align-items: end; gap: 12px; margin-bottom: 12px }
.sheet-tools > :global(label) { flex: 1 }

/* It stands for paper, so it's light even on a dark page. */
.run-sheet { --panel: white; padding: clamp(14px, 4vw, 40px); color: var(--foreground); print-color-adjust: exact }
.run-sheet .title { font-size: 1.9rem; overflow-wrap: anywhere }
.skips { overflow-wrap: anywhere }
.run-sheet :global(p) { margin: 4px 0 8px }
.run-sheet :global(section) { margin-top: 24px }
.run-sheet :global(section > h2) { margin-bottom: 8px; padding-bottom: 4px; border-bottom: 2px solid var(--foreground); font-size: 1.2rem; break-after: avoid }

.setup { display: flex; flex-wrap: wrap; justify-content: space-between; gap: 8px 24px; margin: 14px 0 0 }
.setup dt { color: var(--muted-foreground); font-size: 0.86rem; font-weight: 400 }
.setup dd { margin: 0; font-size: 1.2rem; font-weight: 700 }

.turn-card { display: flex; flex-wrap: wrap; align-items: start; gap: 10px 14px; padding-block: 12px; border-bottom: 1px solid var(--border); break-inside: avoid }
.words { flex: 1 1 13rem }
h3 { margin: 0; font-size: 1.1rem; overflow-wrap: anywhere }
.thumbnail { flex: 2 1 11rem; min-width: 0; max-width: 300px; max-height: 230px }
.surface { fill: #f1eadb; stroke: #6b5b4a; vector-effect: non-scaling-stroke }
figure { width: 112px; margin: 0; padding-inline: max(0px, 52px - var(--ratio) * 90px) }
figcaption { margin-top: 6px; text-align: center; overflow-wrap: anywhere }
.run-sheet :global(.chatter) { animation: none }

@media print {
  .sheet-tools { display: none }
  .run-sheet { max-width: none; padding: 0; border: 0 }
}
