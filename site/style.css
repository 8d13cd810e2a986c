@import "stet/look";

@palette { color: #8a4b1f; gray: warm }

:root {
  color-scheme: only light;
  --serif: "Iowan Old Style", "Palatino Linotype", Palatino, Georgia, "Liberation Serif", serif;
  --font-sans: var(--serif);
  --font-heading: var(--serif);
  --font-size: 16px;
  --radius: 6px;
  --paper: #f3ead7;
  --sheet: #fcf7ea;
  --rule: #d9c9a8;
  --ink: #33261a;
  --faint-ink: #6b5a44;
  --rust: #8a4b1f;
  --other-ink: #1f5f73;
  --other-sheet: #eef4f1;
  --other-rule: #a9c3c4;
  --background: light-dark(#fcf7ea, #1c1712);
  --card: light-dark(#fcf7ea, #1c1712);
  --popover: light-dark(#fcf7ea, #1c1712);
  --secondary: light-dark(#f4e9cf, #2a231a);
  --muted: light-dark(#f4e9cf, #2a231a);
  --accent: light-dark(#f4e9cf, #2a231a);
  --border: #d9c9a8;
}

html, body { background: var(--paper); color: var(--ink) }

main { max-width: 1320px; margin: 0 auto; padding: 12px 24px 48px }

.masthead { display: flex; flex-wrap: wrap; align-items: center; justify-content: space-between; gap: 4px 24px; margin-bottom: 12px }
.masthead hgroup { display: flex; flex-wrap: wrap; align-items: baseline; gap: 0 16px }
.masthead h1 { margin: 0; font-size: 1.9rem; font-weight: 600; letter-spacing: -0.01em }
.masthead hgroup p { margin: 0; font-style: italic; color: var(--faint-ink) }

.garden {
  display: grid;
  grid-template-columns: minmax(0, 1fr) 340px;
  overflow: clip;
  border: 1px solid var(--rule);
  border-radius: 10px;
  background: var(--sheet);
  box-shadow: 0 2px 10px rgb(80 55 20 / 0.1);
}

.view { display: flex; flex-direction: column; border-right: 1px solid var(--rule) }

/* Up to the picture's own width, the margins and the panel give it all the room that they can. */
@media (max-width: 960px) {
  main { padding: 8px 10px 32px }
  .garden { grid-template-columns: minmax(0, 1fr) 310px }
}

/* A screen is sideways if it's wider than 7 by 5, and every rule that depends on that is in the next
   three blocks. On such a screen, a picture of full width would leave only about a quarter of the
   height, or less, and so would take the swipes that are meant to scroll. */

/* On a narrow screen that's upright, the controls come straight after the picture, so both can be
   seen at once. On a sideways one they stay beside it. */
@media (max-width: 960px) and (max-aspect-ratio: 7 / 5) {
  .garden { grid-template-columns: minmax(0, 1fr) }
  .view { display: contents }
  .view > :last-child { order: 1; border-top: 1px solid var(--rule) }
}

/* The picture is at most about 600px wide: on a phone, or beside the panel on a narrow screen. */
@media (max-width: 600px), (max-width: 960px) and (aspect-ratio > 7 / 5) {
  .picture .hint { right: 6px; bottom: 6px; padding: 1px 10px; font-size: 0.8rem }
  .count dl { grid-template-columns: repeat(3, 1fr) }
}

@media (aspect-ratio > 7 / 5) {
  /* The panel leaves the picture under 290px, which is too little for three counts in a row. */
  @media (max-width: 620px) {
    .count dl { grid-template-columns: repeat(2, 1fr) }
  }

  /* The title and the panel need 550px or more, and on a screen that's not much higher the button
     that goes on could be out of sight. So it sticks, and a focused control scrolls clear of it. */
  @media (max-height: 690px) {
    .panel > .primary:enabled { position: sticky; bottom: 6px; z-index: 1 }
    .habit :is(input, button) { scroll-margin-bottom: 60px }
  }
}

@media (max-width: 600px) {
  .masthead { flex-wrap: nowrap; align-items: start; gap: 0 }
  .masthead h1 { font-size: 1.45rem }
  .masthead hgroup p { font-size: 0.9rem; line-height: 1.25 }
  .masthead button { flex: none }
}
