.detail { display: grid; align-content: start; gap: 8px; padding: 10px 12px 12px }

header { display: flex; flex-wrap: wrap; align-items: baseline; justify-content: space-between; gap: 0 12px; padding-top: 5px }
h2 { margin: 0; font-size: 14px }
p { margin: 0; color: var(--muted-foreground); font-size: 12px; line-height: 1.35 }

.night {
  display: flex;
  flex-wrap: wrap;
  align-items: center;
  gap: 6px 12px;
  min-height: 46px;
  padding: 6px 10px;
  border-radius: 8px;
  background: var(--page);
}

.night p { flex: 1 1 150px }

.stay { padding: 6px 10px; border-left: 4px solid var(--level); border-radius: 4px 8px 8px 4px; background: var(--page); color: var(--foreground) }

ul { display: grid; gap: 8px; margin: 0; padding: 0; list-style: none }
li { display: grid; grid-template-columns: auto minmax(0, 215px) minmax(70px, 1fr); align-items: center; gap: 8px; min-height: 49px; margin: 0 }

.used { font-variant-numeric: tabular-nums }
.used b { color: var(--foreground) }
.over, .over b { color: var(--trouble) }
