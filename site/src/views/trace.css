.trace { --ink: #4d7cff; fill: none; stroke-linecap: round; stroke-linejoin: round; pointer-events: none }
.trace.blocked { --ink: #f0365a }
.start { stroke: var(--ink); stroke-width: 2.5 }
.casing { stroke: var(--ink); stroke-width: 5.5 }
.dashes { stroke: white; stroke-width: 2; stroke-dasharray: 3 10; animation: march 0.5s linear infinite }
.flight circle { fill: var(--ink) }
.flight text { font-size: 13px; font-weight: 700; text-anchor: middle; fill: white }
.sentence { margin: 0.2rem 0 0; font-size: 0.9rem; line-height: 1.4; color: var(--faint) }

@keyframes march { to { stroke-dashoffset: -13 } }
@media (prefers-reduced-motion: reduce) { .dashes { animation: none } }
