.room { fill: #353b66; stroke: #ffffff14; stroke-width: 1; transition: fill 0.45s, stroke 0.45s }
.room.lit { fill: #fbe3ae; stroke: #b9843a38 }

.face { fill: var(--paint); stroke: var(--paint); stroke-width: 0.6; stroke-linejoin: round }
.face.shaded { --shade: color-mix(in oklab, var(--paint) 68%, #15122e); fill: var(--shade); stroke: var(--shade) }
.coping { fill: none; stroke: color-mix(in oklab, var(--paint) 45%, white); stroke-width: 3.2; stroke-linecap: round }
.window { fill: #1b1c3d; transition: fill 0.45s }
.window.lit { fill: #fff0b8 }

.rim { fill: #5d6491; stroke: #e9ecff; stroke-width: 2 }
.shaft { fill: #0b0c1e }

.footing { fill: #0b0c1e40 }
.tread { fill: #dfe2f5; stroke: #4a4f7c; stroke-width: 0.9; stroke-linejoin: round; transition: fill 0.3s }
.post { stroke: #8a90bd; stroke-width: 3; stroke-linecap: round }
.connected .tread { fill: #8ff0c8; stroke: #12684f }
.connected .post { stroke: #12684f }

.reach { fill: none; stroke-linecap: round; pointer-events: none; animation: appear 0.3s }
.handrail { stroke: var(--joined); stroke-width: 2.4 }
.landing { stroke: var(--joined); stroke-width: 3.5 }
.plumb-line { stroke: var(--blocked); stroke-width: 1.6; stroke-dasharray: 1 6; opacity: 0.85 }
.dead-end { stroke: var(--blocked); stroke-width: 3.5 }
.swinging .reach { display: none }

@keyframes appear { from { opacity: 0 } }
