.game {
  display: grid;
  grid-template-columns: 18.5rem minmax(0, 1fr) 18.5rem;
  align-items: start;
  gap: 1rem;
  min-height: 100dvh;
  padding-inline: max(1.75rem, 50vw - 46rem);
  background: linear-gradient(#0e1030, #1f1e4d 55%, #4a2f63) fixed;
}

.left, .right { position: sticky; top: 0; padding-block: 1.75rem }
.site { container-type: inline-size; align-self: end }
.right { display: flex; flex-direction: column; justify-content: space-between; gap: 1rem; height: 100dvh; overflow-y: auto; scrollbar-width: thin }
