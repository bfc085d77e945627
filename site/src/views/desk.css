.desk { display: grid; gap: 1rem }
.desk > * { margin: 0 }
h1 { font-size: 2.4rem; line-height: 1; color: var(--lamp) }
.pitch { color: var(--faint); line-height: 1.5 }

hgroup { padding-top: 1.1rem; border-top: 1px solid var(--line) }
hgroup p { margin: 0 0 0.2rem; font-size: 0.75rem; letter-spacing: 0.12em; text-transform: uppercase; color: var(--faint) }
h2 { margin: 0; font: 600 1.5rem / 1.2 var(--font-heading) }

.figures { display: flex; flex-wrap: wrap; gap: 0.2rem 1rem; margin-top: -0.6rem; padding: 0; list-style: none; color: var(--faint) }
.figures li { margin: 0 }
.tools { display: flex; gap: 0.5rem }
.tools button { flex: 1; padding-inline: 0.5rem }

.call { display: grid; gap: 0.5rem; text-align: center }
.call button { height: 2.9rem; font-size: 1.05rem; font-weight: 600 }
.call small { color: var(--faint) }
nav { display: flex; justify-content: center; gap: 0.25rem }
.call .advice { font-weight: 600; color: var(--lamp) }
