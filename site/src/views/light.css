.outside { --shade: #a39a8e }
.overlaid { --shade: #e8aca4 }
.shadowed { --shade: #cbbfa8 }
.visible { --shade: #fffde9 }
rect, path { fill: var(--shade) }
path { shape-rendering: crispEdges }

.legend { display: flex; flex-wrap: wrap; justify-content: center; gap: 2px 14px; margin: 0; padding: 0; list-style: none }
.legend li { display: flex; align-items: center; gap: 5px; margin: 0; font-size: 13px }
.legend i { width: 13px; height: 13px; border: 1px solid rgb(0 0 0 / 0.3); border-radius: 3px; background: var(--shade) }
.legend i.dot { width: 7px; height: 7px; border: 0; border-radius: 50%; background: #0c9553 }
