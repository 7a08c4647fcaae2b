.printed { min-height: 28px; margin: 0; font: 14px/28px var(--mono); white-space: pre-wrap; overflow-wrap: anywhere }
