.bed-edge, .dark { fill: var(--edge) }
.bed-top { fill: var(--bed) }
.pale { fill: var(--pale) }

.line { fill: none; stroke: var(--edge); stroke-width: 2.2; stroke-linecap: round }
.line.thin { stroke-width: 1.4 }
.grain { fill: var(--pale); stroke: var(--edge); stroke-width: 1.6; stroke-linejoin: round }
.leaf { fill: var(--leaf, #3f6b2a) }
.leaflet { fill: var(--edge); stroke: var(--bed); stroke-width: 1 }

.twine { fill: none; stroke: #fffaea; stroke-width: 1.1; stroke-dasharray: 3 1.5 }
.peg { fill: #4a3220; stroke: #fffaea; stroke-width: 1 }

.sign { fill: var(--deep-water); stroke: #e5f5ff; stroke-width: 1.2 }
.ripple { fill: none; stroke: #e5f5ff; stroke-width: 1.5; stroke-linecap: round }
.flood-year { fill: white; font-size: 11px; font-weight: 700; text-anchor: middle }

.icon-tile { width: var(--icon-size, 1.6rem); height: var(--icon-size, 1.6rem); flex: none }
