small { display: block; color: var(--muted-foreground); line-height: 1 }
