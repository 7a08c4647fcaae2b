.printed { min-height: 28px; margin: 0; font: 14px/28px var(--mono); white-space: pre-wrap; overflow-wrap: anywhere }

/* Until a case's first value is followed, its output asks to be clicked. */
.inviting :global(button.chip) { margin-inline: 2px; border-color: var(--followed); color: var(--followed) }

@media (prefers-reduced-motion: no-preference) {
  .inviting :global(button.chip) { animation: ripple 1.6s ease-out 6 }
}

@keyframes ripple {
  from { box-shadow: 0 0 0 0 var(--followed) }
  to { box-shadow: 0 0 0 6px transparent }
}
