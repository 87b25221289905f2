.margins { padding-inline: 2rem 3.9rem }
.margins > svg { display: block; height: 148px }
svg { overflow: visible }
text { fill: var(--small-print); font-size: 11px; paint-order: stroke; stroke: white; stroke-width: 4px }
polyline { fill: none; stroke-width: 1.5; stroke-linejoin: round; opacity: 0.3; vector-effect: non-scaling-stroke }
.featured polyline { stroke-width: 3; opacity: 1 }
.featured text { fill: var(--ink); font-weight: 700 }
