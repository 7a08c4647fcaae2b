.app { display: flex; flex-direction: column; height: 100dvh; outline: none }

main { flex: 1; min-height: 0; overflow: auto; container-type: size }

footer { display: grid; gap: 8px; padding: 4px 14px 10px; border-top: 1px solid var(--border); background: var(--sidebar) }

@media (min-width: 960px) {
  main { display: grid; grid-template: auto minmax(0, 1fr) / minmax(0, 1fr) }
}
