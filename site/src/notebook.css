.notebook { position: relative; margin-top: 14px }

/* Picking a specimen scrolls this into view, which shows the first cards and keeps the row in sight. */
.scroll-mark { position: absolute; top: 0; width: 1px; height: min(400px, 50vh) }

header { display: flex; flex-wrap: wrap; align-items: center; justify-content: space-between; gap: 8px; min-height: 36px; margin: 12px 0 10px }
h2 { margin: 0 auto 0 0; font-size: 1.4rem }
.whose { color: var(--rust) }
.segmented { background: rgb(120 85 30 / 0.12) }
.compare-at { display: flex; align-items: center; gap: 10px; font-size: 1rem; font-weight: 400; white-space: nowrap }

/* The other patch's leaves are in its own colors. */
.of-other { --sheet: var(--other-sheet); --rule: var(--other-rule); --rust: var(--other-ink) }
