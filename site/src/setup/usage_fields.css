fieldset { display: grid; gap: 8px; min-width: 0 }

.level { display: grid; grid-template-columns: minmax(0, 5fr) minmax(0, 5fr) minmax(0, 4fr); align-items: center; gap: 8px }
.level > span { display: flex; align-items: center; gap: 8px }
input { min-width: 0; text-align: right }
.input span { padding-inline: 0 10px; color: var(--muted-foreground) }
