.fate-dropped { --swatch: #8b6a4a }
.fate-blown_away { --swatch: #7fa9c4 }
.fate-eaten { --swatch: #c4623a }
.fate-sown { --swatch: #5d8c3e }
.held { --swatch: #e5bb55 }

.count { margin: auto 0 }
.bar { display: flex; height: 8px; margin: 10px 18px 0; overflow: hidden; border-radius: 4px }
.bar span { background: var(--swatch); transition: flex-grow 0.4s }

dl { display: grid; grid-template-columns: repeat(6, auto); justify-content: space-between; gap: 4px 12px; margin: 0; padding: 5px 18px 8px }
dl div { display: flex; align-items: baseline; gap: 7px }
dt { color: var(--faint-ink); font-size: 0.95rem; font-weight: 400; white-space: nowrap }
dd { min-width: 2.4em; margin: 0; font-weight: 700; font-variant-numeric: tabular-nums }
dl div[class] dt::before { content: ""; display: inline-block; width: 9px; height: 9px; margin-right: 6px; border-radius: 50%; background: var(--swatch, var(--ink)) }

/* Beside a panel that's taller than the screen, it keeps close to the picture. */
@media (max-width: 960px) {
  .count { margin-top: 0 }
}

@media (max-width: 1150px) {
  dl div { flex-direction: column; gap: 0 }
}

/* Six counts don't fit in a row under a picture this narrow. style.css has the smaller screens. */
@media (960px < width <= 1100px) {
  dl { grid-template-columns: repeat(3, 1fr) }
}
