text { fill: white; font-size: 13px; text-anchor: middle }
path { fill: none; stroke: white }

.label path { stroke-opacity: 0.35 }
.name { font-size: 14px; font-weight: 600 }
.size { fill: #b4bdd8 }
.ours .name { fill: var(--gold) }
.ours path { stroke: var(--gold); stroke-opacity: 0.9 }

.scale-bar rect { fill: var(--ground); fill-opacity: 0.6 }
.scale-bar text { font-size: 12px }
