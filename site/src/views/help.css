.help { width: min(720px, 100vw - 24px); max-width: none }

.parts { display: flex; flex-wrap: wrap; align-items: start; gap: 16px 32px }
.parts > .stack { flex: 3 1 300px }
.parts > :global(dl) { flex: 1 1 170px }

mark { padding: 1px 4px; border-radius: 4px; font-weight: 600 }
.now { background: var(--now-soft); color: var(--now) }
.followed { background: var(--followed-soft); color: var(--followed) }
.fed { background: var(--fed-soft); color: var(--fed) }
