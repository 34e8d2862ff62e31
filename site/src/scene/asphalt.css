stop { stop-color: color-mix(in oklab, var(--hot-asphalt) var(--heat), var(--cold-asphalt)) }
.asphalt { fill: url(#heat) }
