path { stroke-linecap: round; stroke-linejoin: round }

/* The paver is in the ravine's shade while it goes round the back. */
.paver { transition: filter 0.4s }
.skirting { filter: brightness(0.72) saturate(0.8) }

.body, .canopy { fill: #ffc531; stroke: #2a2230; stroke-width: 5 }
.hopper { fill: #f5a81c }
.ribs { stroke: #c97f10; stroke-width: 6 }
.vents, .stripes { stroke: #2a2230; stroke-width: 8 }
.mix { fill: color-mix(in srgb, var(--hot-asphalt) 42%, var(--cold-asphalt)) }
.heap { fill: var(--cold-asphalt) }
.exhaust { stroke: #2a2230; stroke-width: 13 }
.canopy-posts { stroke: #2a2230; stroke-width: 6 }
.driver { fill: none; stroke: #ef5d2b; stroke-width: 26 }
.face { fill: #a9683f }
.hard-hat { fill: #fffaf0 }
.beacon { fill: #ff7a2f }
.track { fill: #4a4352; stroke: #1d1922; stroke-width: 9 }
.tread { fill: none; stroke: #6d6575; stroke-width: 9; stroke-dasharray: 8 14.4 }
.roller, .pin { fill: #d9d2c8; stroke: #1d1922; stroke-width: 5 }
.arm { stroke: #2a2230; stroke-width: 19 }
.ram { stroke: #e4e0da; stroke-width: 8 }
.sole { fill: none; stroke: #f4f1ec; stroke-width: 10 }
.smoke { fill: #fff; opacity: 0; transform-box: fill-box; transform-origin: center }

@media (prefers-reduced-motion: no-preference) {
  .smoke { animation: puff 1.2s calc(var(--turn) * -0.4s) linear infinite }
}

@keyframes puff {
  from { opacity: 0.6 }
  to { opacity: 0; transform: translate(-110px, -90px) scale(3) }
}
