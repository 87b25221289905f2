.scroller { overflow-x: auto }
svg { display: block; width: 100%; min-width: 40rem }
text { fill: #5d6672; font-size: 11px; paint-order: stroke; stroke: white; stroke-width: 4px }
polyline { fill: none; stroke-width: 1.5; stroke-linejoin: round; opacity: 0.22 }
.featured polyline { stroke-width: 3; opacity: 1 }
.featured text { fill: var(--ink); font-weight: 700 }
