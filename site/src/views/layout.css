.one-column > :global(.panel) { height: auto; max-height: 300px; border-bottom: 1px solid var(--border) }

/* Breakpoints get room of their own, so that the program keeps some lines in sight. */
.one-column > :global(.panel:has(.breakpoint)) { max-height: 370px }

/* The reason and the trail get room of their own, if the window can show it all. */
.one-column > :global(#step) { max-height: clamp(300px, 100dvh - 220px, 450px) }
