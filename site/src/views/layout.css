.one-column > :global(.panel) { height: auto; max-height: 300px; border-bottom: 1px solid var(--border) }
