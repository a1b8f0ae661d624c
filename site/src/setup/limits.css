.limits { max-width: 600px }

fieldset { display: grid; grid-template-columns: repeat(3, minmax(0, 1fr)); gap: 12px; min-width: 0 }
.level { display: grid; grid-template-columns: auto minmax(0, 1fr); align-items: center; gap: 8px }
.level input { min-width: 0; text-align: right }
