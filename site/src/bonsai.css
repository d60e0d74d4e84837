.bonsai { display: block; width: 100%; height: 100% }
.shadow { fill: #0002 }
.trunk { fill: var(--bark) }
.branches, .twigs { fill: none; stroke: var(--bark); stroke-width: 3; stroke-linecap: round }
.twigs { stroke-width: .9 }
.moss { fill: #7d9648 }
.pot { fill: var(--glaze) }
.shade { fill: color-mix(in srgb, var(--leaf) 72%, #0a1a10) }
.leaf { fill: var(--leaf) }
.light { fill: color-mix(in srgb, var(--leaf) 82%, #fff8c4) }
.flowers { fill: #ea8aa6 }

.leaves-needles { --leaf: #3c6e4b }
.leaves-fresh { --leaf: #96b94f }
.leaves-green { --leaf: #568c45 }
.leaves-autumn { --leaf: #c9502e }

.glaze-0 { --glaze: #8a5540 }
.glaze-1 { --glaze: #3f5f7d }
.glaze-2 { --glaze: #6f6b64 }
.glaze-3 { --glaze: #6f9a8d }
