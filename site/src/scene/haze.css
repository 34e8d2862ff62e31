.steam { fill: none; stroke: #fff; stroke-width: 7; stroke-linecap: round }
.dust { fill: var(--sand) }
.tar { fill: var(--cold-asphalt) }
