header {
  display: flex;
  flex-wrap: wrap;
  align-items: center;
  gap: 0 10px;
  padding: 0 16px;
  background: var(--bar);
  color: var(--foreground);
}

hgroup { display: grid; gap: 0; margin-right: 24px; padding-block: 8px }
h1 { margin: 0; font-size: 15px; line-height: 1.25 }
hgroup p { margin: 0; color: #a9bdd4; font-size: 12px; line-height: 1.25 }

.buttons { display: flex; align-items: center; gap: 2px }

dl { display: flex; gap: 22px; margin: 0 14px 0 auto }
dt { color: #a9bdd4; font-size: 11px; font-weight: 400; line-height: 1.25 }
dd { margin: 0; font-size: 14px; font-weight: 650; font-variant-numeric: tabular-nums; line-height: 1.25 }

header :global([role="tablist"]) { align-self: stretch; margin: 0; border: 0; box-shadow: none }

@media (max-width: 1180px) {
  header :global([role="tablist"]) { order: 2; flex-basis: 100%; min-width: 0 }
}

@media (max-width: 760px) {
  header { padding-inline: 10px }
  img { display: none }
  hgroup { flex: 1 1 0; margin: 0 }
  h1 { font-size: 13.5px }
  dl { order: 1; flex-basis: 100%; justify-content: space-between; gap: 8px; margin: 0 }
  dl > div { display: flex; flex-wrap: wrap; align-items: baseline; gap: 0 4px }
  dd { font-size: 12px }
  .buttons { gap: 0 }
}

@media print {
  header { background: none }
  .buttons, header :global([role="tablist"]) { display: none }
}
