.transport { display: grid; grid-template-columns: 1fr auto auto 1fr; align-items: center; gap: 6px 18px }

#position { margin: 0; color: var(--muted-foreground); font-variant-numeric: tabular-nums; white-space: nowrap }
#position b { color: var(--foreground) }

#hit { margin: 0; color: var(--breakpoint); font-weight: 600; text-align: right }

.controls { display: flex; gap: 4px }
.controls button { flex-direction: row-reverse; white-space: nowrap }

/* The backward buttons are a mirror image of the forward ones. */
.backward button { flex-direction: row }
.backward :global(svg) { scale: -1 1 }

@media (max-width: 1099px) {
  .transport { grid-template-columns: 1fr 1fr; gap: 4px 8px }
  #position, #hit { grid-row: 1; font-size: 12px }
  .controls { gap: 2px }
  .controls button { flex: 1 1 0; flex-direction: column; gap: 2px; min-width: 0; height: auto; padding: 5px 2px; font-size: 11px; line-height: 1.1; white-space: normal }
}
