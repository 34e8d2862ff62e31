.stars { stroke: #fff; stroke-width: 6; stroke-linecap: round; opacity: var(--starlight) }
.sun { fill: var(--sun); translate: var(--sun-place) }
.cloud { stroke: var(--cloud); stroke-width: 46; stroke-linecap: round; opacity: 0.35 }
.far { fill: color-mix(in oklab, var(--mesa) 35%, var(--horizon)) }
.middle { fill: color-mix(in oklab, var(--mesa) 62%, var(--horizon)) }
.near { fill: color-mix(in oklab, var(--mesa) 85%, var(--horizon)) }
