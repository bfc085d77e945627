h2 { margin: 0; font: 600 1.05rem / 1.7rem var(--font-heading); color: var(--paint); white-space: nowrap; padding-inline: 0.55rem; border-radius: 1rem }
:global(.chosen) h2 { background: var(--paint); color: #15122e }

.tool { color: var(--paint); border-radius: 50%; position: relative }
.tool:disabled { opacity: 0.2 }
:global(.twists) .tool { background: #ffffff12 }
.tool.icon:hover:enabled { background: var(--paint); color: #15122e }

.tool.bolt { color: var(--steel); background: #2b2c5c }
.tool.tight { color: #15122e; background: var(--steel) }
