.chip {
  display: inline-flex;
  align-items: center;
  justify-content: center;
  gap: 0 8px;
  width: auto;
  min-width: 26px;
  min-height: 28px;
  padding: 2px 8px;
  border: 1px solid var(--input);
  border-radius: 7px;
  background: var(--card);
  font: 14px/1.35 var(--mono);
  white-space: nowrap;
  transition: background 120ms, border-color 120ms;
}

button.chip { cursor: pointer }
button.chip:hover { border-color: var(--followed); box-shadow: 0 0 0 3px var(--followed-soft) }

.chip.label-hidden { min-height: 24px; padding: 0 5px }
.chip.label-above { min-width: 36px }
.chip.unset { border-style: dashed; background: none }
.chip.picker { border: 1px dashed var(--fed); color: var(--fed) }
.chip.input-value { border: 1px solid var(--fed); background: var(--fed-soft); color: var(--fed) }
.chip.followed { border-color: var(--followed); background: var(--followed-soft); color: var(--followed) }

.label-above { flex-direction: column }
.name { color: var(--muted-foreground); font-size: 12px }
.badge { font: 600 12px/1.5 var(--font-sans) }

.holder { display: flex; align-items: center; gap: 2px 4px; margin: 0 }

.upcoming { padding: 2px 6px; border-radius: 6px; background: var(--now-soft); color: var(--now); font: 13px/1.5 var(--mono); white-space: nowrap }
.upcoming.followed { background: var(--followed-soft); color: var(--followed) }

/* Forced colors have no teal or pink, so an input is filled and a followed value has two borders. */
@media (forced-colors: active) {
  .chip.input-value { forced-color-adjust: none; border-color: CanvasText; background: Highlight }
  .chip.input-value > :not(.badge) { color: HighlightText }
  .chip.followed, .upcoming.followed { border: 3px double Highlight }
}
