.output-line { display: flex; align-items: start; gap: 10px }
.output-line > .question { line-height: 28px }

.printed { min-height: 28px; margin: 0; font: 14px/28px var(--mono); white-space: pre-wrap; overflow-wrap: anywhere }
.printed > span { cursor: pointer }
.printed > span:hover { color: var(--followed) }

/* Until a case's first value is followed, its output asks to be clicked. */
.inviting :global(button.chip) { margin-inline: 2px; border-color: var(--followed); color: var(--followed) }

@media (prefers-reduced-motion: no-preference) {
  .inviting :global(button.chip) { animation: ripple 1.6s ease-out 6 }
}

@keyframes ripple {
  from { box-shadow: 0 0 0 0 var(--followed) }
  to { box-shadow: 0 0 0 6px transparent }
}
