.shadow { fill: #0b0c1e55 }
.coat { fill: var(--paint); stroke: #15122e; stroke-width: 1.3 }
.head { fill: var(--skin); stroke: #15122e; stroke-width: 1.3 }
.hair { fill: var(--hair) }

.looks-0 { --skin: #e0a878; --hair: #eceaf2 }
.looks-1 { --skin: #9a6440; --hair: #221826 }
.looks-2 { --skin: #f7d2b4; --hair: #b5502b }
.looks-3 { --skin: #c68a5c; --hair: #2f2230 }
.looks-4 { --skin: #f1c49c; --hair: #6d4426 }

.worry circle { fill: var(--blocked) }
.worry path { stroke: #2a0a18; stroke-width: 2; stroke-linecap: round }

text {
  font-size: 10.5px;
  font-weight: 700;
  text-anchor: middle;
  fill: white;
  stroke: #15122e;
  stroke-width: 3;
  stroke-linejoin: round;
  paint-order: stroke;
  user-select: none;
}
