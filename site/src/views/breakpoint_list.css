.breakpoints { flex: none; display: grid; gap: 4px; max-height: 200px; margin: 0; padding: 8px 14px; overflow: auto; border-top: 1px solid var(--border); outline: none; list-style: none }

li { margin: 0 }

/* The two boxes share a row, under the line's number, its tally and its button. */
.breakpoint { display: grid; grid-template-columns: 1fr auto auto; align-items: center; gap: 0 8px }
.boxes { grid-area: 2 / 1 / auto / -1; display: flex; gap: 6px }

label { flex: 1 1 auto; display: flex; align-items: center; gap: 6px; font-size: 13px; font-weight: normal; white-space: nowrap }
label:first-child { flex-grow: 3 }

.where::before { content: ""; display: inline-block; width: 10px; height: 10px; margin-right: 8px; border-radius: 50%; background: var(--breakpoint) }

input { flex: 1; width: 0; min-width: 70px; height: 28px; min-height: 0; padding: 0 6px; font: 13px var(--mono) }
input::placeholder { font-family: var(--font-sans) }

.complaint { grid-column: 1 / -1; margin: 2px 0 0; color: var(--destructive); font-size: 12px; overflow-wrap: anywhere }

@media (min-width: 960px) {
  .breakpoints { max-height: 40% }
}
