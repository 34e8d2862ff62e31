.white { fill: #fffaf0; stroke: #2a2230; stroke-width: 3; stroke-linejoin: round }
.yolk { fill: #ffa516; stroke: #2a2230; stroke-width: 3 }
text { fill: #2a2230; font-size: 42px; font-weight: 800; text-anchor: middle }
