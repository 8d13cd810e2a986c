.funnel { color: var(--faint-ink) }
