.depot td { position: relative; height: 48px; border-top: 2px solid transparent }

.capacity { position: absolute; inset-inline: -10px 0; border-top: 1px solid var(--border) }

.bar {
  position: absolute;
  z-index: 1;
  bottom: 0;
  left: -10px;
  display: grid;
  align-content: end;
  width: 20px;
  border-radius: 4px 4px 0 0;
  background: var(--load);
  font-size: 10px;
  font-weight: 650;
  line-height: 12px;
  text-align: center;
  transition: height 0.2s, background 0.2s;
  print-color-adjust: exact;
}

.bar.over { background: var(--trouble); color: var(--panel) }

.cover > * { border-top: 1px solid var(--border) }
.mark { height: 24px; color: var(--good); font-size: 11px; text-align: center }
.mark.short { background: var(--trouble-wash); color: var(--trouble); font-weight: 700 }
