.ending { display: flex; flex-direction: column; gap: 8px; padding: 22px 20px 16px; outline: none }
p { margin: 0; line-height: 1.4 }
.when { color: var(--rust); font-size: 0.8rem; letter-spacing: 0.12em; text-transform: uppercase }
h2 { margin: 0; font-size: 1.75rem }

dl { display: block; margin: auto 0 }
dl div { display: flex; justify-content: space-between; gap: 12px; padding: 6px 0; border-top: 1px solid var(--rule) }
dt { color: var(--faint-ink); font-size: 1rem; font-weight: 400 }
dd { margin: 0; font-weight: 700; white-space: nowrap }
button { min-height: 44px; font-size: 1.05rem }
