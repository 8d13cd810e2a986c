.herbarium {
  display: grid;
  grid-template-columns: repeat(11, minmax(0, 1fr));
  gap: 7px;
  margin: 10px -4px 0;
  padding: 4px 4px 8px;
}

/* A season's two specimens stay one above the other, wherever the row wraps. */
.pressing, .other { display: grid; grid-template-columns: minmax(0, 1fr) }
.two-rows .pressing { grid-row: span 2; grid-template-rows: subgrid }

.other { --sheet: var(--other-sheet); --rule: var(--other-rule); --rust: var(--other-ink) }
.other .blank { border-color: var(--other-rule) }
.other .title { color: var(--other-ink) }
.title span { display: block; font-weight: 700 }
.parting { align-self: center; margin: 0; padding: 8px; color: var(--other-ink); font-style: italic; line-height: 1.2; text-align: center }

.sheet, .blank {
  display: flex;
  flex-direction: column;
  align-items: center;
  justify-content: flex-start;
  gap: 0;
  padding: 2px 3px 6px;
  border-radius: 3px;
  font-size: 0.85rem;
  line-height: 1.15;
  text-align: center;
  white-space: normal;
}

.sheet { border: 1px solid var(--rule); background: var(--sheet); box-shadow: 0 1px 3px rgb(80 55 20 / 0.18) }
.blank { justify-content: center; gap: 6px; border: 1px dashed #c9b58c; color: var(--faint-ink) }

.title { margin: 2px 0; color: var(--faint-ink); font-size: 0.68rem; letter-spacing: 0.08em; text-transform: uppercase }
i { color: var(--faint-ink) }

@media (prefers-reduced-motion: no-preference) {
  .sheet { animation: press 0.6s ease-out }
}

@keyframes press {
  from { opacity: 0; transform: translateY(-14px) rotate(-4deg) }
}
[aria-pressed="true"] { border-color: var(--rust); box-shadow: 0 0 0 1.5px var(--rust) }
button:hover { background: #fffdf6 }

/* Where eleven won't fit, the row wraps, and shows just the next of its empty places. */
@media (max-width: 1240px) {
  .herbarium { grid-template-columns: repeat(auto-fill, minmax(102px, 1fr)) }
  .later { display: none }
}
