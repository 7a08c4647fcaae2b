.timeline { position: relative; margin: 0 4px 4px; border-radius: 4px }
.timeline:has(:focus-visible) { outline: 2px solid var(--ring); outline-offset: 3px }

.marks { display: block; width: 100%; height: 24px; overflow: visible }
path { fill: none; stroke-linecap: round; vector-effect: non-scaling-stroke }
.hit { stroke: var(--breakpoint); stroke-width: 8 }
.hop { stroke: var(--followed); stroke-width: 1.5; opacity: 0.5 }
.hop.latest { stroke-width: 2.5; opacity: 1 }

.bars { position: relative; height: 78px }
.bar { position: absolute; display: flex; align-items: center; min-width: 2px; overflow: hidden; border-radius: 4px; box-shadow: inset -1px -1px var(--sidebar); container-type: size }
.bar span { padding: 0 5px; overflow: hidden; font: 10.5px/1.3 var(--mono); text-overflow: ellipsis; white-space: nowrap }

@container (height < 11px) or (width < 34px) {
  .bar span { display: none }
}

.shade-0 { background: light-dark(#d5dae6, #343a4a) }
.shade-1 { background: light-dark(#cdc2fb, #4a3c94) }
.shade-2 { background: light-dark(#b4d7fb, #23507f) }
.shade-3 { background: light-dark(#c6e6ab, #3b5a25) }
.shade-4 { background: light-dark(#f7cdb4, #754224) }

/* The part that's still to come is veiled, and its left edge is the playhead. */
.future { position: absolute; top: 24px; right: 0; bottom: 0; margin-left: -1px; border-left: 2px solid var(--now); background: color-mix(in srgb, var(--sidebar) 50%, transparent) }
.future::before { content: ""; position: absolute; bottom: -6px; left: -7px; width: 12px; height: 12px; border-radius: 50%; background: var(--now) }

@media (prefers-reduced-motion: no-preference) {
  .timeline:not(:active) .future { transition: left 260ms ease-out }
}

/* An unseen slider lies over it all, and brings dragging, touch and keys. Its thumb has no width,
   so that its values line up with the drawing. */
input { position: absolute; inset: 0; width: 100%; max-width: none; height: 100%; margin: 0; padding: 0; border: 0; appearance: none; opacity: 0; cursor: ew-resize }
input::-webkit-slider-thumb { width: 1px; height: 100px; border: 0; appearance: none }
input::-moz-range-thumb { width: 1px; height: 100px; border: 0 }

@media (max-width: 959px), (max-height: 680px) {
  .bars { height: 36px }
}

/* Forced colors drop the bars' backgrounds. */
@media (forced-colors: active) {
  .bar { outline: 1px solid CanvasText; outline-offset: -1px }
  .future { border-color: Highlight }
  .future::before { background: Highlight }
}
