.setup { margin-top: 10px }
.setup.open { padding: 6px 18px 14px; border: 1px solid var(--other-rule); border-radius: 10px; background: var(--other-sheet) }

header { display: flex; align-items: center; justify-content: flex-end; gap: 0 14px }
header p { margin: 0; color: var(--faint-ink); font-style: italic; line-height: 1.25 }
header button { flex: none }
#other-begin { border: 1px solid var(--other-rule); background: var(--other-sheet); color: var(--other-ink) }
.open header { justify-content: space-between }
.open header p { flex: 1 }
h2 { margin: 0; color: var(--other-ink); font-size: 1.2rem; white-space: nowrap }

.controls { display: grid; grid-template-columns: repeat(auto-fit, minmax(140px, 1fr)); gap: 8px 24px }
.controls > div { display: grid; grid-template-rows: auto 1fr; align-items: center; gap: 2px; min-width: 0 }
.controls :global(.caption) { white-space: nowrap }
.controls :global(.segmented) { background: rgb(31 95 115 / 0.12) }
select { width: 100% }

/* The status has room for two lines, so that the controls stay put as its length changes. */
@media (max-width: 800px) {
  .setup.open { padding-inline: 12px }
  .open header { flex-wrap: wrap }
  .open header p { flex: 100%; order: 1; min-height: 2.5em; margin-bottom: 4px }
  .controls { column-gap: 14px }
}
