.excuse { max-width: 260px; margin: 0; padding: 8px 12px; border: 1px solid var(--input); border-radius: 8px; background: var(--card); box-shadow: 0 2px 8px rgb(0 0 0 / 0.15); font: 14px/1.4 var(--font-sans); overflow-wrap: anywhere }
