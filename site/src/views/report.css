.report { width: min(25rem, 100vw - 2rem); padding: 1.75rem; border: 0; border-radius: 6px; outline: 1px solid #b79c63; outline-offset: -9px; background: #fbf3df; color: #2b2440; text-align: center }
.report::backdrop { background: #0b0c1e66; backdrop-filter: none }

p { margin: 0.6rem 0; line-height: 1.45; color: inherit }
.letterhead { margin: 0; font-size: 0.72rem; letter-spacing: 0.14em; text-transform: uppercase; color: #6f5f3c }
.names { font: 600 1.15rem / 1.4 var(--font-heading) }
.order { padding-top: 0.8rem; border-top: 1px solid #b79c6377; color: #554c6b }

.stamp { width: fit-content; margin: 1.3rem auto; padding: 0.1em 0.5em; border: 4px double; border-radius: 6px; font: 700 2.1rem var(--font-heading); letter-spacing: 0.1em; text-transform: uppercase; rotate: -4deg }
.passed { color: #0f7d57 }
.failed { color: #c22a47 }

ul { width: fit-content; margin: 1rem auto 0; padding: 0; list-style: none }
li { display: flex; align-items: center; gap: 0.5rem; margin: 0.3rem 0 }
.missed { color: #6f6683 }

footer { display: flex; justify-content: center; gap: 0.5rem; margin-top: 1.2rem }
footer button { background: #2b244018; color: #2b2440; outline-color: #2b2440 }
footer .primary { background: #2b2440; color: #fbf3df }

@media (prefers-reduced-motion: no-preference) { .stamp { animation: stamp 0.35s ease-in backwards 0.15s } }
@keyframes stamp { from { scale: 2; opacity: 0 } }
