.blueprint { display: grid; justify-items: center; gap: 0.5rem; margin: 0; padding: 0.75rem; border: 1px solid var(--line); border-radius: 12px; background: #12143ccc }
figcaption { margin: 0; color: var(--faint) }
figcaption strong { font: 600 1.05rem var(--font-heading); color: var(--paint) }
.blueprint :global(.plan) { width: min(100%, clamp(9rem, 26dvh, 15rem)) }

.legend { display: grid; grid-template-columns: auto auto; gap: 0.1rem 0.8rem; margin: 0; padding: 0; list-style: none; font-size: 0.78rem; color: var(--faint) }
.legend li { display: flex; align-items: center; gap: 0.25rem; margin: 0 }
.legend li:nth-child(even) { grid-row: 2 }
.legend svg { flex: none; width: 1.25rem; height: 1.25rem }
