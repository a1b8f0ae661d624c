.app { min-height: 100dvh; background: var(--page) }
main { max-width: 1760px; margin-inline: auto; padding: 12px 16px 32px }
