.scroller { overflow: auto; scroll-padding: 44px 20px 84px 100px }

/* A large fleet scrolls between the dates and the depot's row, which stay in view. */
@media screen {
  .scroller { max-height: max(500px, 100dvh - 170px) }
  thead, tfoot { position: sticky; z-index: 7; background: var(--panel) }
  thead { top: 0 }
  tfoot { bottom: 0 }
}

/* The sizes that the code needs too, such as --day-height, come from sizes.stet. */
.board {
  display: table;
  width: 100%;
  border-collapse: separate;
  border-spacing: 0;
  outline: none;
  table-layout: fixed;
  user-select: none;
}

.board :global(:where(th, td)) { padding: 0; border: 0; vertical-align: middle }
.board :global(tr) { background: none }

thead th { padding-block: 4px; color: var(--foreground); font-size: 12.5px; line-height: 1.2; text-align: center }
thead small { display: block; color: var(--muted-foreground); font-size: 10px; font-weight: 400 }
.weekend { border-radius: 6px 6px 0 0; background: var(--page) }

.board :global(.name) {
  position: sticky;
  z-index: 5;
  left: 0;
  width: var(--name-width);
  padding-left: 12px;
  overflow: hidden;
  background: var(--panel);
  color: var(--foreground);
  font-size: 12.5px;
  font-weight: 650;
  line-height: 1.2;
  text-align: left;
  text-overflow: ellipsis;
  white-space: nowrap;
}

.board :global(.name small) {
  display: block;
  overflow: hidden;
  color: var(--muted-foreground);
  font-size: 10px;
  font-weight: 400;
  text-overflow: ellipsis;
}

/* This keeps the depot's row from covering the last train's handle. */
tbody::after { content: ""; display: table-row; height: 10px }

.eve { width: var(--eve-width) }
.day { position: relative; height: var(--day-height); padding: 2px 1px; cursor: cell }

.total {
  width: var(--total-width);
  padding-right: 12px;
  color: var(--muted-foreground);
  font-size: 11px;
  font-variant-numeric: tabular-nums;
  text-align: right;
}

.day[aria-selected="true"] { background: var(--primary-text) }
.day[aria-selected="true"] > :global(.spare) { background: var(--panel) }
.day.current { border-radius: 6px }

.current::after {
  content: "";
  position: absolute;
  inset: 0;
  border: 2px solid var(--foreground);
  border-radius: 6px;
  pointer-events: none;
}

.board:not(:focus-within) .current::after { border-color: var(--muted-foreground) }

.day input {
  position: absolute;
  z-index: 6;
  inset: 0 -6px;
  width: calc(100% + 12px);
  max-width: none;
  height: 100%;
  min-height: 0;
  padding: 0;
  background: var(--panel);
  font-weight: 650;
  text-align: center;
  text-transform: uppercase;
}

/* A press on a tile counts as one on its cell. */
.day > :global(:not(input, .handle)) { pointer-events: none }

/* A finger scrolls the board, unless it starts on the current cell or on the handle. */
.current { touch-action: none }

.handle {
  position: absolute;
  z-index: 4;
  right: -10px;
  bottom: -10px;
  width: 20px;
  height: 20px;
  cursor: crosshair;
  touch-action: none;
}

.handle::after {
  content: "";
  position: absolute;
  inset: 4px;
  border: 2px solid var(--panel);
  border-radius: 3px;
  background: var(--foreground);
}

.changed { outline: 2px dashed var(--primary-text); outline-offset: -2px; border-radius: 6px }

/* A line runs down the night that's being relieved. */
.crowded::before {
  content: "";
  position: absolute;
  z-index: 1;
  inset: 0 auto 0 -1px;
  border-left: 2px solid var(--trouble);
}

.untouched .day { opacity: 0.4 }
