.breakpoint-notice { flex: none; display: flex; align-items: start; gap: 12px; padding: 6px 14px; border-bottom: 1px solid var(--border); background: var(--destructive-soft) }

/* A long notice scrolls, so that it leaves room for the program. */
ul { flex: 1; align-self: center; max-height: 20dvh; margin: 0; padding: 0; overflow: auto; list-style: none; overflow-wrap: anywhere }
li { margin: 0 }
li + li { margin-top: 4px }
