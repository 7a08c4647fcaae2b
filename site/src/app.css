.app { display: flex; flex-direction: column; height: 100dvh; outline: none }

.top { display: flex; align-items: center; gap: 10px; padding: 8px 14px; border-bottom: 1px solid var(--border); background: var(--sidebar) }

h1 { display: flex; align-items: center; gap: 7px; margin: 0; color: var(--primary-text); font-size: 18px }

main { flex: 1; min-height: 0; overflow: auto }

footer { display: grid; gap: 6px; padding: 4px 14px 10px; border-top: 1px solid var(--border); background: var(--sidebar) }
