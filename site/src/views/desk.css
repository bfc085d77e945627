.desk { display: grid; gap: 1rem }
.desk > * { margin: 0 }
h1 { font-size: 2.4rem; line-height: 1; color: var(--lamp) }
.pitch { color: var(--faint); line-height: 1.5 }

hgroup { padding-top: 1.1rem; border-top: 1px solid var(--line) }
hgroup p { margin: 0 0 0.2rem; font-size: 0.75rem; letter-spacing: 0.12em; text-transform: uppercase; color: var(--faint) }
h2 { margin: 0; font: 600 1.5rem / 1.2 var(--font-heading); outline: none }

.desk .figures { display: flex; flex-wrap: wrap; gap: 0.2rem 1rem; margin-top: -0.6rem; padding: 0; list-style: none; color: var(--faint) }
.figures li { margin: 0 }
.viewpoints { display: flex; width: auto }
.viewpoints button { flex: 1 }
.tools { display: flex; gap: 0.5rem }
.tools button { flex: 1; padding-inline: 0.5rem }

.call { display: grid; gap: 0.5rem; text-align: center }
.call button { height: 2.9rem; font-size: 1.05rem; font-weight: 600 }
.call small { color: var(--faint); text-wrap: balance }
nav { display: flex; justify-content: center; gap: 0.25rem }
nav button { padding-inline: 0.6rem }
.call .advice { font-weight: 600; color: var(--lamp) }
.dock { display: grid; gap: 1rem }

/* On a small screen, the heading shrinks and the buttons stay at the bottom. */
@media (width < 1000px) {
  .desk { grid-template-columns: 1fr auto; align-items: center; gap: 0.5rem }
  h1 { grid-area: 1 / 1 / 2 / 3; font-size: 1.55rem; pointer-events: none }
  nav { grid-area: 1 / 2; justify-content: end }
  .viewpoints { grid-column: 1 / -1 }
  .pitch { grid-column: 1 / -1; font-size: 0.9rem; line-height: 1.35 }
  hgroup { padding: 0; border: 0 }
  hgroup p { font-size: 0.68rem }
  h2 { font-size: 1.2rem }
  .desk .figures { align-self: end; justify-content: end; margin: 0; gap: 0.6rem }

  .dock { position: fixed; inset: auto 0 0; z-index: 5; gap: 0.4rem; padding: 0.5rem max(0.75rem, 50vw - 16rem); border-top: 1px solid var(--line); background: #14153a }
  .call { gap: 0.25rem }
  .call button { height: 2.6rem }
  .tools button { min-height: 0; height: 2.25rem }
}

@media (width < 560px) { nav span { display: none } }
