text { font-weight: 800; text-anchor: middle }
.cactus { fill: none; stroke: var(--cactus); stroke-width: 34; stroke-linecap: round }
.post path, .warning path, .flagpole { stroke: #4b3c44; stroke-width: 9; stroke-linecap: round }
.post rect { fill: #2f6f5a; stroke: #f3ead8; stroke-width: 3 }
.post text { fill: #f3ead8; font-size: 30px }
.warning rect { fill: #ffc531; stroke: #2a2230; stroke-width: 5 }
.warning text { fill: #2a2230; font-size: 34px }
.wall { fill: color-mix(in oklab, #f6e7cd 70%, var(--mesa)) }
.chimney { fill: #6e3b35 }
.roof { fill: none; stroke: #8f3a2e; stroke-width: 36; stroke-linejoin: round; stroke-linecap: round }
.lit { fill: #ffd98a; stroke: #6e3b35; stroke-width: 10 }
.bars { stroke: #6e3b35; stroke-width: 7 }
.name { fill: #8f3a2e; font-size: 64px; letter-spacing: 6px }
