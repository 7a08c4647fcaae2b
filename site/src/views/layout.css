.one-column > :global(.panel) { height: auto; max-height: 300px; border-bottom: 1px solid var(--border) }

/* Breakpoints get room of their own, so that the program keeps some lines in sight. */
.one-column > :global(.panel:has(.breakpoint)) { max-height: 370px }

/* The working, the reason and the trail can have all that the window shows of the column. */
.one-column > :global(#step) { max-height: 100cqh }
