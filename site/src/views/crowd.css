.inspector { stroke: #15122e; stroke-width: 1.3; stroke-linecap: round }

@media (prefers-reduced-motion: no-preference) {
  .walking :global(.body) { animation: bob 0.14s alternate infinite }
  .outside :global(.body) { animation: cheer 0.3s ease-out alternate infinite }
  .outside:nth-child(2n) :global(.body) { animation-duration: 0.37s }
}

@keyframes bob { to { translate: 0 -2px } }
@keyframes cheer { to { translate: 0 -5px } }
