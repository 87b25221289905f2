.court { display: block; width: 100%; border-radius: 14px }
text { fill: white; text-anchor: middle }
.town { font: 700 24px var(--font-heading) }
.score { fill: var(--gold); font-size: 32px; font-weight: 700 }
.name { font-size: 14px; font-weight: 700 }
.detail { fill: #c3d6e4; font-size: 13px }
