.suggestion {
  display: flex;
  flex-wrap: wrap;
  align-items: center;
  gap: 4px 10px;
  margin: 0;
  padding: 8px 10px;
  border: 1px solid var(--border);
  border-radius: 8px;
}

.previewed { outline: 2px dashed var(--primary-text); outline-offset: -1px }
.suggestion > :global(svg) { flex: none; align-self: start; margin-top: 2px; color: var(--primary-text) }
.suggestion > div:first-of-type { flex: 1 1 230px }

h3 { margin: 0; font-size: 13px; line-height: 1.35 }
p { margin: 0; color: var(--muted-foreground); font-size: 12px; line-height: 1.35 }

.figures { display: grid; width: 126px; font-size: 12px; line-height: 1.3 }
.figures b { color: var(--good) }
.figures .costs { color: var(--level-b) }
.figures small { font-size: 11px }

.choices { display: flex; gap: 4px; margin-left: auto }
