.map { display: block; width: 100%; height: clamp(1.4rem, 6vh, 3rem); overflow: visible }
.land { fill: #ffffff38 }
.laid { fill: var(--yellow) }
.here { stroke: #fff; stroke-width: 2; stroke-linecap: round; vector-effect: non-scaling-stroke }
