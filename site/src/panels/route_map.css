.map { display: block; width: 100%; height: clamp(1.4rem, 6vh, 3rem); overflow: visible }
.land { fill: #ffffff38 }
.laid { fill: var(--yellow) }
.here { stroke: #fff; stroke-width: 2; stroke-linecap: round; vector-effect: non-scaling-stroke }

/* The map is stretched, so a round dot has to be the cap of a stroke that isn't. */
.splat path { stroke-linecap: round; vector-effect: non-scaling-stroke }
.white { stroke: #fffaf0; stroke-width: calc(6px + var(--eggs) * 0.6px) }
.yolk { stroke: #f2600c; stroke-width: calc(3px + var(--eggs) * 0.4px) }
