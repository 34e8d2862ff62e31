.earth { fill: url(#strata) }
.topsoil { fill: var(--sand) }
.rock { fill: var(--earth) }
.dark-seam { fill: #1a0a10; opacity: 0.16 }
.pale-seam { fill: var(--sand); opacity: 0.22 }
.pebbles { stroke: var(--sand); stroke-width: 13; stroke-linecap: round; opacity: 0.25 }
.ravine { fill: url(#ravine) }
.ravine-top { stop-color: var(--mist, color-mix(in oklab, var(--mesa) 42%, #1c0f1c)) }
.ravine-bottom { stop-color: #120912 }
.rail, .rail-posts { fill: none; stroke: color-mix(in oklab, var(--mesa) 55%, #1c0f1c) }
.rail { stroke-width: 6 }
.rail-posts { stroke-width: 40; stroke-dasharray: 6 43.5 }
