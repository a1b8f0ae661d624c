.row-buttons { display: inline-flex; gap: 2px; vertical-align: middle }
.row-buttons :global(svg) { width: 16px; height: 16px }
