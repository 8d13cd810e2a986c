.note { color: var(--faint-ink) }
.waiting { padding: 5em 0; color: var(--other-ink) }

/* Each level has a sample of its line on the chart. */
.key { display: flex; flex-wrap: wrap; justify-content: space-between; gap: 0 12px; font-variant-numeric: tabular-nums }
.key span::before { content: ""; display: inline-block; width: 22px; margin-right: 6px; border-top: 2.5px solid; vertical-align: middle }
.mine { color: var(--rust) }
.other { color: var(--other-ink) }
.key .other::before { border-top-style: dashed }
