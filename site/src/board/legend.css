.legend {
  display: flex;
  flex-wrap: wrap;
  align-items: center;
  justify-content: space-between;
  gap: 4px 24px;
  min-height: 32px;
  padding: 5px 12px;
  border-top: 1px solid var(--border);
  color: var(--muted-foreground);
  font-size: 11.5px;
}

.previewing { justify-content: center; background: var(--primary); color: var(--primary-foreground); font-weight: 600 }

p { display: flex; flex-wrap: wrap; align-items: center; gap: 4px 10px; margin: 0 }
span { display: inline-flex; align-items: center; gap: 4px }

.swatch { width: 13px; height: 13px; border-radius: 3px; background: var(--tint); box-shadow: inset 0 0 0 1px var(--border) }
.corner { width: 9px; height: 9px; background: var(--level-a); clip-path: polygon(0 0, 100% 0, 100% 100%) }
.strip { width: 20px; height: 7px; background: var(--level-c) }
.warning-mark { width: 12px; border-radius: 3px; background: var(--trouble); color: var(--panel); font-size: 10px; font-weight: 800; line-height: 12px; text-align: center }
.grip { width: 8px; height: 8px; margin-inline: -4px; border-radius: 1px; background: var(--foreground) }
