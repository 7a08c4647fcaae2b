.frames { margin: 0; list-style: none }

.frame { position: relative; margin: 0; border: 1px solid var(--border); border-radius: 10px; background: var(--card) }
.frame.running { border-color: var(--now); box-shadow: 0 2px 10px rgb(0 0 0 / 8%) }

/* A short stem joins each call to the one that made it. */
.frame + .frame { margin-top: 10px }
.frame + .frame::before { content: ""; position: absolute; top: -11px; left: 22px; height: 10px; border-left: 2px solid var(--input) }

.frame header { display: flex; align-items: baseline; justify-content: space-between; gap: 8px; padding: 4px 10px; border-radius: 9px 9px 0 0; background: var(--secondary) }
.frame.running header { background: var(--now-soft) }
.frame small { color: var(--muted-foreground); white-space: nowrap }

h3 { margin: 0; font: 600 13px/1.5 var(--mono); overflow-wrap: anywhere }

ul { display: flex; flex-wrap: wrap; gap: 6px; margin: 0; padding: 8px 10px; list-style: none }

@media (prefers-reduced-motion: no-preference) {
  .frame { transition: translate 160ms }
  @starting-style { .frame { translate: 0 -12px } }
}

@media (forced-colors: active) {
  .frame.running { outline: 3px solid Highlight; outline-offset: -2px }
}
