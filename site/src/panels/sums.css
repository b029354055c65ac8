.sum { display: flex; gap: 0.5rem; font-size: 0.8125rem; font-variant-numeric: tabular-nums }
dt { flex: none; width: 4.5rem; color: var(--ink); font-weight: 600 }
dd { margin: 0; color: var(--muted-foreground) }
b { color: var(--ink) }
span { white-space: nowrap }

span::before {
  content: "";
  display: inline-block;
  width: 0.7em;
  height: 0.7em;
  margin-inline: 0.1em 0.3em;
  border: 1px solid #0005;
  border-radius: 2px;
  print-color-adjust: exact;
}

.use-cabinets::before { background: var(--paint) }
.use-appliances::before { background: var(--steel) }
.use-corners::before { background: #d9d0bc }
.use-fillers::before { background: var(--filler) }
.use-panels::before { background: var(--end-panel) }
.use-open::before { border-style: dashed }
