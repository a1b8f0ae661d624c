.tile {
  position: relative;
  display: grid;
  place-content: center;
  height: 100%;
  padding-bottom: 3px;
  overflow: hidden;
  border-radius: 5px;
  background: var(--tint);
  color: var(--ink);
  line-height: 1.1;
  text-align: center;
  print-color-adjust: exact;
}

.code { position: relative; font-size: 12.5px; font-weight: 650 }
.code.long { font-size: 10px; letter-spacing: -0.04em }

small {
  position: relative;
  color: inherit;
  font-size: 9px;
  font-variant-numeric: tabular-nums;
  opacity: 0.8;
}

.spare { background: none; box-shadow: inset 0 0 0 1px var(--tint) }
.fault { background: var(--trouble-wash); color: var(--trouble); box-shadow: inset 0 0 0 2px var(--trouble) }

/* A train that's left idle past its days would otherwise fill its row with alarms. */
.spare.fault { box-shadow: none }
.spare .beyond { display: none }

.gauge { position: absolute; bottom: 0; left: 0; height: 3px; background: currentColor; opacity: 0.45 }

/* The part of a duty that lies past the limit. */
.beyond {
  position: absolute;
  inset: 0;
  border-left: 1px solid var(--trouble);
  background: repeating-linear-gradient(135deg, var(--trouble) 0 1px, transparent 1px 4px);
  opacity: 0.28;
}

.fault small { font-weight: 650; opacity: 1 }

/* A stay runs along the top of its days, and across the gaps between them. */
.band { position: absolute; inset: 2px 0 auto; height: 7px; background: var(--level); print-color-adjust: exact }
.held { padding-top: 7px }

.clash {
  position: absolute;
  z-index: 2;
  top: 0;
  left: calc(50% - 6px);
  width: 12px;
  border-radius: 3px;
  background: var(--trouble);
  box-shadow: 0 0 0 1px var(--panel);
  color: var(--panel);
  font-size: 10px;
  font-weight: 800;
  line-height: 10px;
  text-align: center;
  print-color-adjust: exact;
}

/* On a band, the corner would be lost against its own color. */
.band ~ .due { top: 10px; width: 6px; height: 6px; border-radius: 0 }

.due {
  position: absolute;
  top: 2px;
  right: 1px;
  width: 8px;
  height: 8px;
  border-top-right-radius: 4px;
  background: var(--level);
  clip-path: polygon(0 0, 100% 0, 100% 100%);
  print-color-adjust: exact;
}

.night {
  position: absolute;
  z-index: 2;
  top: calc(50% - 8px);
  left: -8px;
  width: 16px;
  height: 16px;
  box-shadow: 0 0 0 1.5px var(--panel);
}

.by-hand { border-radius: 3px }
.missed { background: var(--trouble); text-decoration: line-through }
