svg { position: fixed; inset: 0; z-index: -1; width: 100%; height: 100lvh; background: linear-gradient(#0e1030, #1f1e4d 55%, #5a3570) }
.stars { stroke: white; stroke-linecap: round; opacity: 0.3 }
