.cell { fill: #2b3160; stroke: #ffffff14 }
.cell.lit { fill: #fbe3ae; stroke: #b9843a38 }

/* A wall's paint stands out from a dark room, and its edge from a lit one. */
.wall-edges { stroke: #15122e; stroke-width: 8; stroke-linecap: round }
.walls { stroke: var(--paint); stroke-width: 4; stroke-linecap: round }
.door { stroke: var(--joined); stroke-width: 8 }
text { font-size: var(--name-size, 11px); font-weight: 700; text-anchor: middle; fill: white; stroke: #15122e; stroke-width: 3; stroke-linejoin: round; paint-order: stroke }

.wheel { fill: #dfe2f5; stroke: #2b3160 }
.spokes { stroke: #2b3160; stroke-width: 1.3 }
.hole { fill: #0b0c1e; stroke: #e9ecff; stroke-width: 2.5 }
.cross { stroke: var(--blocked); stroke-width: 4; stroke-linecap: round }
.ghost { fill: none; stroke: #5b9dff; stroke-width: 2; stroke-dasharray: 4 4.4 }
.joined .wheel { fill: var(--joined) }
.joined .hole { stroke: var(--joined) }

/* A stair and a cross that share a cell take opposite corners of it, inside any walls. */
.crowded :is(.wheel, .spokes) { transform: translate(-8px, -8px) scale(0.68) }
.crowded .cross { transform: translate(9px, 9px) scale(0.7) }
