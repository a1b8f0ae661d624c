#chosen-swap { outline: none }
ul { margin: 0; padding: 0; list-style: none }

.refusal { margin: 0; padding: 16px; border-radius: 8px; background: var(--page) }
