header { display: flex; align-items: center; gap: 4px; padding: 6px 14px; border-bottom: 1px solid var(--border); background: var(--sidebar) }

h1 { display: flex; align-items: center; gap: 7px; margin: 0 6px 0 0; color: var(--primary-text); font-size: 18px }

.note { flex: 1 }

@media (max-width: 359px) {
  header { flex-wrap: wrap }
}
