.help { width: min(56rem, 100vw - 1.5rem); max-width: none }
h2 { font: 600 1.7rem var(--font-heading); color: var(--lamp); outline: none }
ul { padding-left: 1.1rem; line-height: 1.45 }
li + li { margin-top: 0.45rem }
.help :global(.shortcuts) { display: block; columns: 15rem; column-gap: 2rem; font-size: 0.9rem }

@media (hover: none) { .help :global(.shortcuts) { display: none } }
