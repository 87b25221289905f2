.columns { --column-width: 19rem }
.outlook { display: flex; flex-wrap: wrap; gap: 0.5rem clamp(1rem, 4vw, 2rem); margin: 0 }
.outlook dt { color: var(--muted-foreground); font-size: 0.8rem }
.outlook dd { margin: 0; font-size: 1.5rem; font-weight: 700 }

.curve { max-width: 100%; fill: none; stroke: var(--ink); stroke-width: 2; stroke-linecap: round; stroke-linejoin: round }
.curve .to-come { stroke: #7d8ea0; stroke-dasharray: 1 4 }
.curve circle { fill: var(--gold); stroke-width: 1.5 }
