.game {
  isolation: isolate;
  display: grid;
  grid-template-columns: var(--panel) minmax(0, 1fr) var(--panel);
  --panel: clamp(16rem, 23vw, 18.5rem);
  align-items: start;
  gap: 1.5rem;
  min-height: 100dvh;
  padding-inline: max(1.75rem, 50vw - 46rem);
  overflow-x: clip;
}

.site { container-type: inline-size; align-self: end }
.site.flat { align-self: center }
.left, .right { display: flex; flex-direction: column; gap: 1rem }

@media (width >= 1000px) {
  /* The panels stay in view while a tall tower scrolls between them. */
  .left, .right { position: sticky; top: 0; height: 100dvh; margin-inline: -4px; padding: 1.75rem 4px; overflow-y: auto; scrollbar-width: thin }
  .right { justify-content: space-between }
}

@media (width < 1000px) {
  /* The padding at the bottom makes room for the dock of buttons. */
  .game { grid-template-columns: minmax(0, 1fr); align-content: start; gap: 0.25rem; padding: 1rem 0.5rem 9.5rem }
  .left, .right { padding-inline: 0.5rem }
  .right { display: grid; grid-template-columns: repeat(auto-fit, minmax(16rem, 1fr)); align-items: start; gap: 1.25rem }
}
