svg { display: block; width: 100%; height: auto }
.roof { fill: #6a66a8; stroke: #6a66a8; stroke-linejoin: round }
.side { fill: color-mix(in oklab, var(--paint) 30%, #34366e) }
.lit .side { fill: var(--paint) }
.shaded { filter: brightness(0.75) }
.window { fill: #1b1c3d }
.lit .window { fill: #fff0b8 }
.lit .roof { fill: var(--lamp); stroke: var(--lamp) }
