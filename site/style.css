@import "stet/look";

@palette { color: #8a4b1f; gray: warm }

:root {
  color-scheme: only light;
  --serif: "Iowan Old Style", "Palatino Linotype", Palatino, Georgia, "Liberation Serif", serif;
  --font-sans: var(--serif);
  --font-heading: var(--serif);
  --font-size: 16px;
  --radius: 6px;
  --paper: #f3ead7;
  --sheet: #fcf7ea;
  --rule: #d9c9a8;
  --ink: #33261a;
  --faint-ink: #6b5a44;
  --rust: #8a4b1f;
  --other-ink: #1f5f73;
  --other-sheet: #eef4f1;
  --other-rule: #a9c3c4;
  --background: light-dark(#fcf7ea, #1c1712);
  --card: light-dark(#fcf7ea, #1c1712);
  --popover: light-dark(#fcf7ea, #1c1712);
  --secondary: light-dark(#f4e9cf, #2a231a);
  --muted: light-dark(#f4e9cf, #2a231a);
  --accent: light-dark(#f4e9cf, #2a231a);
  --border: #d9c9a8;
}

html, body { background: var(--paper); color: var(--ink) }

main { max-width: 1320px; margin: 0 auto; padding: 12px 24px 48px }

.masthead { display: flex; flex-wrap: wrap; align-items: center; justify-content: space-between; gap: 4px 24px; margin-bottom: 12px }
.masthead hgroup { display: flex; flex-wrap: wrap; align-items: baseline; gap: 0 16px }
.masthead h1 { margin: 0; font-size: 1.9rem; font-weight: 600; letter-spacing: -0.01em }
.masthead hgroup p { margin: 0; font-style: italic; color: var(--faint-ink) }

.garden {
  display: grid;
  grid-template-columns: minmax(0, 1fr) 340px;
  overflow: clip;
  border: 1px solid var(--rule);
  border-radius: 10px;
  background: var(--sheet);
  box-shadow: 0 2px 10px rgb(80 55 20 / 0.1);
}

.view { display: flex; flex-direction: column; border-right: 1px solid var(--rule) }

@media (max-width: 960px) {
  main { padding: 8px 10px 32px }
  .garden { grid-template-columns: minmax(0, 1fr) 310px }
}

/* On a narrow screen the controls come straight after the picture, so both can be seen at once.
   But not if it's held sideways, or the picture would fill it and take every swipe. */
@media (max-width: 960px) and (max-aspect-ratio: 7 / 5) {
  .garden { grid-template-columns: minmax(0, 1fr) }
  .view { display: contents }
  .view > :last-child { order: 1; border-top: 1px solid var(--rule) }
}

@media (max-width: 600px) {
  .masthead { flex-wrap: nowrap; align-items: start; gap: 0 }
  .masthead h1 { font-size: 1.45rem }
  .masthead hgroup p { font-size: 0.9rem; line-height: 1.25 }
  .masthead button { flex: none }
}
