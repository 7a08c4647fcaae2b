.breakpoints { flex: none; display: grid; gap: 4px; max-height: 132px; margin: 0; padding: 8px 14px; overflow: auto; border-top: 1px solid var(--border); outline: none; list-style: none }

li { display: flex; flex-wrap: wrap; align-items: center; gap: 2px 8px; margin: 0 }

.where::before { content: ""; display: inline-block; width: 10px; height: 10px; margin-right: 8px; border-radius: 50%; background: var(--breakpoint) }

input { flex: 1; width: 0; min-width: 70px; height: 28px; min-height: 0; font: 13px var(--mono) }

.complaint { flex-basis: 100%; margin: 0; color: var(--destructive); font-size: 12px }
