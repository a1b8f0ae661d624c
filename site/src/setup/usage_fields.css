fieldset { display: grid; gap: 8px; min-width: 0 }

.level { display: grid; grid-template-columns: repeat(3, minmax(0, 1fr)); align-items: center; gap: 8px }
.level > span { display: flex; align-items: center; gap: 8px }
input { min-width: 0; text-align: right }
.input span { padding-inline: 0 10px; color: var(--muted-foreground) }

/* On a phone a level's name goes above its fields, which need the whole width for their digits. */
@media (max-width: 600px) {
  .level { grid-template-columns: repeat(2, minmax(0, 1fr)); row-gap: 4px }
  .level > span { grid-column: 1 / -1 }
}
