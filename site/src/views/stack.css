/* The floors share the window's height, until they'd be too small to read. */
.stack-of-floors { --storey: clamp(112px, (100dvh - 130px) / (var(--floors) + 0.3), 230px); padding-top: 40px }
.storey { display: flex; align-items: center; justify-content: center; height: var(--storey) }
h2 { width: 6rem; font-size: 1rem; color: var(--paint) }
svg { height: 100%; aspect-ratio: 410 / 196; overflow: visible }
