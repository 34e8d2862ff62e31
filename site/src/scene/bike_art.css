path { fill: none; stroke-linecap: round; stroke-linejoin: round }

/* The tire's stroke brings it out to the radius that the rules use. */
.tire { fill: none; stroke: #17141b; stroke-width: 12 }
.rim { fill: none; stroke: #a9a3b3; stroke-width: 4 }
.spokes { stroke: #5d5668; stroke-width: 2.5 }
.hub { fill: #4a4352 }
.swingarm { stroke: #3a3442; stroke-width: 10 }
.fork { stroke: #ffc531; stroke-width: 8 }
.engine { fill: #4a4352; stroke: #1d1922; stroke-width: 4 }
.pipe { stroke: #d9d2c8; stroke-width: 8 }
.paint { fill: #0fb5c9; stroke: #1d1922; stroke-width: 4 }
.seat { stroke: #1d1922; stroke-width: 10 }
.bars { stroke: #1d1922; stroke-width: 6 }
.lamp { fill: #fff3c4; stroke: #1d1922; stroke-width: 4 }
.beam { fill: url(#beam); opacity: calc(var(--starlight) * 0.45) }
.legs { stroke: #27365e; stroke-width: 19 }
.boot { stroke: #1d1922; stroke-width: 13 }
.torso { stroke: #ef5d2b; stroke-width: 29 }
.sleeve { stroke: #b83f17; stroke-width: 13 }
.scarf { stroke: #ffc531; stroke-width: 8 }
.helmet { fill: #fffaf0; stroke: #1d1922; stroke-width: 4 }
.visor { stroke: #1d1922; stroke-width: 10 }
.egg { fill: #fffaf0; stroke: #1d1922; stroke-width: 2.5 }
.box { fill: #d9a05b; stroke: #1d1922; stroke-width: 4 }
.slats { stroke: #8a5a2b; stroke-width: 3 }
