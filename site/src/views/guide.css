aside { background: var(--sidebar) }

dl { display: block; margin: 0 }
dl > div { display: grid; grid-template-columns: 185px 1fr; gap: 12px; padding: 6px 0; border-top: 1px solid var(--border) }

dt { color: var(--foreground); font: 12.5px/1.4 var(--mono); white-space: pre }
