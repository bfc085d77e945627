.picker { width: min(56rem, 100vw - 1.5rem); max-width: none; background: linear-gradient(#14153a, #33275c) }
header { display: flex; align-items: center; justify-content: space-between; margin: 0 }
h2 { margin: 0; font: 600 1.7rem var(--font-heading); color: var(--lamp) }
.picker p { margin: 0.2rem 0 0.5rem; color: var(--faint) }

ol { display: grid; grid-template-columns: repeat(6, minmax(0, 1fr)); gap: 0.4rem 0; margin: 0; padding: 0; list-style: none }
li { margin: 0 }
.lot { display: flex; flex-direction: column; align-items: center; justify-content: start; gap: 0; width: 100%; height: 100%; padding: 0.4rem 0; border-radius: 10px; text-align: center }
.lot:hover, .lot[aria-current="true"] { background: #ffffff14 }
.lot > :global(svg) { width: min(5.2rem, 80%); height: auto }
.name { align-self: stretch; padding: 0.4rem 0.2rem 0; border-top: 3px solid #5b5080; font-size: 0.8rem; line-height: 1.25; white-space: normal }

footer { display: flex; flex-wrap: wrap; align-items: center; justify-content: center; gap: 0.5rem; margin-top: 1rem; color: var(--faint) }

@media (width < 700px) {
  ol { grid-template-columns: repeat(3, minmax(0, 1fr)) }
  .lot > :global(svg) { width: 3.6rem }
  footer span { flex-basis: 100%; text-align: center }
}
