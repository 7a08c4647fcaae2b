.case { display: flex; flex-wrap: wrap; align-items: center; gap: 4px 8px; min-height: 42px; padding: 6px 14px; border-bottom: 1px solid var(--border); background: var(--selected) }
.case > p { flex: 1 1 260px; margin: 0 }

strong { margin-right: 10px; color: var(--primary-text) }

.solved { background: var(--success-soft) }
.solved strong { color: var(--success) }
