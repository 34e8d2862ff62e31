stop { stop-color: color-mix(in oklab, var(--hot-asphalt) var(--heat), var(--cold-asphalt)) }
.asphalt { fill: var(--cold-asphalt) }
.glow { fill: url(#heat); opacity: 0.42 }
