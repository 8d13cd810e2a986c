.ending { display: flex; flex-direction: column; gap: 8px; padding: 22px 20px 16px; outline: none }
p { margin: 0; line-height: 1.4 }
.when { color: var(--rust); font-size: 0.8rem; letter-spacing: 0.12em; text-transform: uppercase }
h2 { margin: 0; font-size: 1.75rem }

dl { display: block; margin: auto 0 }
dl div { display: flex; justify-content: space-between; gap: 12px; padding: 6px 0; border-top: 1px solid var(--rule) }
dt { color: var(--faint-ink); font-size: 1rem; font-weight: 400 }
dd { margin: 0; font-weight: 700; white-space: nowrap }
button { min-height: 44px; font-size: 1.05rem }
.invite { border: 1px solid var(--other-rule); background: var(--other-sheet); color: var(--other-ink) }

/* There's room for the longest outcome, so that the controls below stay put as it changes. */
.both { display: grid; grid-template-columns: 1fr 1fr; gap: 6px }
.both p { min-height: calc(3.6em + 30px); padding: 6px 8px; border-radius: 6px; background: var(--secondary); font-size: 0.95rem; line-height: 1.2 }
.both p > * { display: block }
.both span { color: var(--rust); font-size: 0.72rem; line-height: 18px; letter-spacing: 0.08em; text-transform: uppercase }
.both i { color: var(--faint-ink) }
.both .other { --rust: var(--other-ink); background: var(--other-sheet); box-shadow: inset 0 0 0 1px var(--other-rule) }
