.app { min-height: 100dvh; background: var(--page) }
main { max-width: 1760px; margin-inline: auto; padding: 12px 16px 32px }
main > :global([role="tabpanel"]) { margin: 0; padding: 0 }

@media (max-width: 760px) {
  main { padding-inline: 8px }
}

.alert { margin-bottom: 12px }
