.rig { display: flex; flex-wrap: wrap; align-items: center; gap: 12px 20px }
.settings { display: grid; flex: 3 1 15rem; grid-template-columns: repeat(2, minmax(0, 1fr)); gap: 4px 14px }
.settings small { align-self: end; color: var(--muted-foreground); font-size: 0.8rem; line-height: 1.25 }

figure { flex: 2 1 9rem; max-width: 15rem; margin: 0 auto }
figcaption { margin-top: 4px; font-size: 0.8rem; line-height: 1.25 }
svg { display: block; width: 100%; border-radius: 8px; background: var(--page) }
.stand { stroke: var(--muted-foreground); stroke-width: 2; vector-effect: non-scaling-stroke }
.beam { fill: rgb(255 200 60 / 0.28) }
.camera { fill: var(--foreground) }
.top { fill: #8a7660 }
.thing { fill: var(--tone); opacity: 0.9 }
