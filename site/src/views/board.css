/* There are at least two cards to a row. On a laptop there are three, and three rows fit. */
.board { display: grid; grid-template-columns: repeat(auto-fill, minmax(min(11.5rem, 50%), 1fr)); gap: 0.4rem 0; padding-block: 0.5rem; --name-size: 13.5px }

.floor-card { position: relative; display: grid; grid-template: 2rem auto 2rem / minmax(0, 1fr); justify-items: center; gap: 1px; padding: 0.2rem 0.35rem 0.3rem }
.tag, .twists { display: flex; align-items: center; justify-content: center; gap: 0.25rem; width: 100% }
.floor-card :global(.tool) { flex: none; width: 2rem; min-width: 0; height: 2rem; min-height: 0 }

/* On a narrow card, the five buttons under the plan shrink to fit, and stay round. */
.twists { gap: 2px }
.floor-card .twists :global(.tool) { flex-shrink: 1; height: auto; padding: 0; aspect-ratio: 1 }
.floor-card :global(.bolt) { margin-right: auto }
.floor-card :global(.plan) { width: 100% }

/* A block is one steel plate, which is left open at the end of a row if it goes on in the next. */
.floor-card::before { content: ""; position: absolute; z-index: -1; inset: 0 2px; border: 2px solid transparent; border-radius: 0.8rem; background: #12143ccc }
.bolted::before, .holding::before { border-color: var(--steel); background: linear-gradient(var(--plate) 0 0), #23245a }
.bolted::before { left: 0; border-left: 0; border-start-start-radius: 0; border-end-start-radius: 0 }
.holding::before { right: 0; border-right: 0; border-start-end-radius: 0; border-end-end-radius: 0 }

/* A strap runs from each bolt toward the floor below, which is the card before. */
.bolted::after { content: ""; position: absolute; z-index: -1; left: -0.3rem; bottom: calc(1.3rem - 4px); width: 1.5rem; height: 8px; border-radius: 4px; background: var(--steel) }

.locked :global(.tool) { visibility: hidden }

@media (width >= 1000px) {
  .floor-card :global(.plan) { width: min(100%, max(10.5rem, 100dvh / 3 - 5.4rem)) }
}

@media (width < 1000px) {
  .floor-card { grid-template-rows: 2.3rem auto 2.3rem }
  .floor-card :global(.tool) { width: 2.3rem; height: 2.3rem }
}
