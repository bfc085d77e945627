.roll { display: grid; gap: 0.55rem }
.roll > * { margin: 0 }
.tally { color: var(--faint) }
.tally strong { font: 600 1.7rem var(--font-heading); color: var(--foreground) }

.meter { height: 6px; border-radius: 3px; background: var(--line); overflow: hidden }
.meter div { height: 100%; background: var(--joined); transition: width 0.4s }

.roll h2 { margin-top: 0.6rem; font: 600 0.75rem var(--font-sans); letter-spacing: 0.12em; text-transform: uppercase; color: var(--joined) }
.roll .stranded-title { color: var(--blocked) }
.nobody { line-height: 1.75rem; color: var(--faint) }

ul { display: flex; flex-wrap: wrap; gap: 0.3rem; padding: 0; list-style: none }
li { margin: 0 }
li button { padding: 0.2rem 0.65rem; border-radius: 1rem; background: #ffffff12; color: var(--paint) }
li button:hover { background: #ffffff2b }
li button[aria-pressed="true"] { background: var(--paint); color: #15122e }

.aside { line-height: 1.45; color: var(--faint) }
.roll .by-eye { margin-top: 0.3rem }
.roll small { margin-top: -0.35rem; font-size: 0.8rem; line-height: 1.35; color: var(--faint) }
