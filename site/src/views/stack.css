/* The floors share the window's height, until they'd be too small to read. A row has to be exactly
   as tall as its picture, since each stair is drawn up into the row above. */
.tower {
  --tag-width: 6.5rem;
  --twists-width: 3.5rem;
  --other-height: 1.5rem;
  --picture-shape: calc(410 / 196);
  --storey: min(
    clamp(136px, (100dvh - var(--other-height)) / (var(--floors) + 0.65), 240px),
    (100cqw - var(--tag-width) - var(--twists-width)) / var(--picture-shape)
  );
  width: fit-content;
  margin-inline: auto;
  padding-block: calc(var(--storey) * 0.25) calc(var(--storey) * 0.4);
}

.storey { position: relative; display: flex; align-items: center; height: var(--storey) }
.picture { flex: none; width: calc(var(--storey) * var(--picture-shape)); height: 100%; overflow: visible }

.picture > :global(*) { pointer-events: none }

.tag, .twists { display: flex; flex-direction: column; align-items: center; gap: 2px }
.tag { width: var(--tag-width) }
.twists { width: var(--twists-width); align-items: end }

/* A block stands on one steel plate, and a strap runs through each bolt to the floor below. */
.block { margin-inline: -1rem -0.5rem; padding-inline: 1rem 0.5rem; border-radius: 1rem; background: var(--plate); outline: 2px solid var(--steel); outline-offset: -4px }
.seam { position: absolute; z-index: 1; right: var(--twists-width); top: 82%; display: grid; translate: 0 -50% }
.seam.bolted::before { content: ""; position: absolute; inset: calc(50% - var(--storey) * 0.46) calc(50% - 4px); border: 1px solid #15122e; border-radius: 4px; background: var(--steel) }

.tower :global(.sortable) { display: block; min-height: 0; margin: 0; padding: 0 }
.tower :global(.sortable-row) { position: relative; display: block; padding: 0; border: 0; background: none; box-shadow: none; cursor: grab }
.tower :global(.sortable-handle) { position: absolute; z-index: 1; left: -0.75rem; top: 50%; translate: 0 -50%; margin: 0 }

@media (width < 1000px) { .tower { --other-height: 16rem } }

@container (width < 520px) {
  .tower { --tag-width: 2.25rem; --twists-width: 2.5rem }
  .tag { gap: 2rem }
  .block { margin-inline: -0.35rem; padding-inline: 0.35rem }
  .tower :global(.tool) { width: 2.3rem; min-width: 0; height: 2.3rem; min-height: 0 }
  .tower :global(h2) { position: absolute; left: 2.6rem; top: 0.2rem; font-size: 0.9rem }
  .tower :global(.sortable-handle) { left: 0.25rem }
}

/* While a floor is in the air, no stair can say where it ends. */
.tower:has(:global(.lifted)) :global(:is(.reach, .trace)) { display: none }

/* Where no drag could move anything, only the handles can be dragged, and they're hidden. */
.locked :global(.tool), .still :global(.sortable-handle) { visibility: hidden }
.still :global(.sortable-row) { cursor: default }
