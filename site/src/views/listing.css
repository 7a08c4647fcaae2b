.listing { flex: 1; display: grid; align-content: start; min-height: 0; margin: 0; padding: 0 0 12px; overflow: auto; list-style: none; font: 13.5px/23px var(--mono) }

li { display: flex; align-items: center; gap: 6px; margin: 0; padding-right: 10px }
li.waiting { background: var(--muted); box-shadow: inset 3px 0 var(--input) }
li[aria-current].stopped { background: var(--destructive-soft); box-shadow: inset 3px 0 var(--destructive) }
li[aria-current] { background: var(--now-soft); box-shadow: inset 3px 0 var(--now) }

code { padding: 0 8px 0 0; border: 0; background: none; font: inherit; white-space: pre }

.gutter { flex: none; width: 52px; padding: 0 8px 0 0; color: var(--muted-foreground); font: 12px/23px var(--mono); text-align: right; scroll-margin-block: 46px }

.token-keyword { color: var(--code-keyword); font-weight: 600 }
.token-number { color: var(--code-number) }
.token-words { color: var(--code-string) }
.token-comment { color: var(--muted-foreground); font-style: italic }

/* A dimmed line loses its colors, and keeps enough contrast to be read. */
.dimmed > code, .dimmed > code > span { color: var(--muted-foreground); font-weight: 400 }

/* In a stretch of dimmed lines, only the first spells out its question. */
.dimmed + .dimmed:not(:hover, :focus-within) :global(.question .words) { display: none }

.variable { display: inline; width: auto; min-height: 0; padding: 0; border: 0; border-radius: 3px; font: inherit; text-decoration: underline dotted var(--input); text-underline-offset: 4px; cursor: pointer }
.variable:hover { background: var(--followed-soft); color: var(--followed) }

.listing li :global(.chip) { flex: none; min-height: 20px; padding: 0 6px; font-size: 12px }

button.gutter { position: relative; min-height: 0; border-radius: 0; cursor: pointer }
button.gutter::before { content: ""; position: absolute; top: 6px; left: 11px; width: 11px; height: 11px; border-radius: 50%; background: var(--breakpoint); opacity: 0 }
button.gutter:hover::before { opacity: 0.35 }
button.gutter[aria-pressed="true"] { background: none; color: var(--breakpoint) }
button.gutter[aria-pressed="true"]::before { opacity: 1 }
button.gutter.conditional::before { border-radius: 2px; rotate: 45deg; scale: 0.9 }
span.gutter { opacity: 0.7 }

/* Forced colors drop backgrounds and shadows. */
@media (forced-colors: active) {
  li.waiting { outline: 1px dashed CanvasText; outline-offset: -1px }
  li[aria-current] { outline: 3px solid Highlight; outline-offset: -2px }
  li[aria-current].stopped { outline-style: double }
  .dimmed > code, .dimmed > code > span { color: GrayText }
}
