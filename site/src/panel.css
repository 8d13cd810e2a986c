.panel { display: flex; flex-direction: column; gap: 6px; padding: 14px 18px 16px }

header { display: flex; align-items: center; gap: 14px }
h2 { margin: 0; font-size: 1.4rem; white-space: nowrap }
h2 small { font-weight: 400; color: var(--faint-ink) }
progress { flex: 1; min-width: 0; height: 6px }

/* The news takes up the slack, so that the controls stay put as its length changes. */
.news { flex: 1; min-height: 5.4em; margin: 0; line-height: 1.35 }

.habit {
  display: grid;
  gap: 2px;
  margin: 0 -8px;
  padding: 6px 8px 8px;
  border: 0;
  border-radius: 8px;
  transition: background-color 0.3s;
}
.habit.current { background: #f5e6c0; box-shadow: inset 0 0 0 1px #e3c98c }
.habit:disabled :global(.caption) { color: var(--faint-ink) }
.habit :global(.segmented) { margin-top: 4px; background: rgb(120 85 30 / 0.12) }

.panel > button { font-size: 1rem }
.panel > .primary { min-height: 44px; margin-top: 4px; font-size: 1.1rem }
