/* It doesn't scroll with the working, and keeps to two lines, so that both stay in sight. The title
   shares the first line with the button, which lies over all of it. */
.reason { flex: none; display: grid; grid-template: auto auto / auto minmax(0, 1fr); margin: 2px 15px 4px; padding: 2px 8px; line-height: 20px }
.reason > h2 { grid-area: 1 / 1; z-index: 1; margin-right: 8px; line-height: 20px; pointer-events: none }
.reason:last-child { margin-bottom: 12px }
.reason:has(> p) { padding-inline: 0 }
.reason > p { grid-area: 2 / 1 / 3 / 3 }

button { grid-area: 1 / 1 / 3 / 3; display: grid; grid-template: subgrid / subgrid; gap: 0; width: auto; min-height: 0; margin: -3px -9px; padding: 2px 8px; border: 1px solid var(--input); border-radius: 7px; background: var(--card); font-size: 13px; line-height: 20px; cursor: pointer }
button:hover { border-color: var(--followed); box-shadow: 0 0 0 3px var(--followed-soft) }

.outcome, code { overflow: hidden; text-overflow: ellipsis; white-space: nowrap }
.outcome { grid-area: 1 / 2; text-align: right }
code { grid-area: 2 / 1 / 3 / 3; padding: 0; border: 0; background: none; font-size: 13px }
b { font-family: var(--mono) }
