.roster { display: grid; grid-template-columns: minmax(0, 1fr); gap: 12px }
.sheet { grid-column: 1 / -1; overflow: clip }

@media (min-width: 1100px) {
  .roster { grid-template-columns: minmax(0, 1fr) max(420px, 29%) }
}

.tools {
  display: flex;
  flex-wrap: wrap;
  align-items: center;
  justify-content: space-between;
  gap: 6px 16px;
  margin-bottom: 4px;
  padding: 7px 12px;
  border-bottom: 1px solid var(--border);
}

.palette { display: flex; flex-wrap: wrap; align-items: center; gap: 4px }

.duty {
  width: auto;
  min-width: 34px;
  padding: 0 7px;
  border-radius: 5px;
  background: var(--tint);
  color: var(--ink);
  font-size: 12.5px;
  font-weight: 650;
  line-height: 28px;
  text-align: center;
}

.duty:hover { box-shadow: inset 0 0 0 1.5px currentColor }
.spare { box-shadow: inset 0 0 0 1px var(--border); font-weight: 500 }

@media print {
  .tools { display: none }
}
