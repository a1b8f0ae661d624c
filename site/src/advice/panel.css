.advice { display: flex; flex-wrap: wrap; gap: 12px 16px; padding: 10px 12px 12px; outline: none }
.advice > :first-child { flex: 1 1 240px }
.advice > :nth-child(2) { flex: 8 1 420px; min-width: 0 }

header { display: flex; align-items: center; justify-content: space-between; gap: 8px; min-height: 30px; margin-bottom: 6px }
h2 { margin: 0; font-size: 14px }
ul { display: grid; gap: 6px; margin: 0; padding: 0; list-style: none }

.advice :global(.caption) { margin: 8px 0 4px; color: var(--muted-foreground); font-size: 12px }
.hint { margin: 0; padding: 16px; border-radius: 8px; background: var(--page); color: var(--muted-foreground) }

.all-clear { display: grid; place-content: center; justify-items: center; gap: 6px; padding: 24px; text-align: center }
.all-clear :global(svg) { width: 36px; height: 36px; color: var(--good) }
.all-clear h2 { font-size: 17px }
.all-clear p { max-width: 26rem; margin: 0; color: var(--muted-foreground) }
