.stars, .star { display: inline-flex; gap: 1px }
.star { opacity: 0.35 }
.earned { opacity: 1; color: #e9a21b }
.earned :global(svg) { fill: currentColor }
