@import "stet/look";
@import "./styles/blocks.css";
@import "./styles/quilts.css";
@import "./styles/arranging.css";
@import "./styles/sheet.css";

/* The build works out the page's colors from this one, a madder red. */
@palette { color: #a13d45; gray: warm }

:root {
  --font-size: 16px;
  --font-heading: "Iowan Old Style", "Palatino Linotype", Palatino, Georgia, serif;
  --radius: 10px;
}

.brand { font-family: var(--font-heading); font-size: 1.2rem }
.brand img { width: 1.75rem; border-radius: 4px }
.account { display: flex; gap: .5rem; align-items: center; color: inherit; text-decoration: none }
.list > li:has(> .avatar) { gap: .75rem; align-items: center }

/* Signing in */
.welcome {
  --tallest: 28rem;
  --binding: 8px;
  display: grid;
  grid-template-columns: minmax(0, 29rem) 24rem;
  gap: 4rem;
  place-content: center;
  align-items: center;
  min-height: 100dvh;
  padding: 1.5rem;
}
.welcome h1 { font-size: 2.75rem }
.doorway { max-width: 36rem; padding-block-start: 12vh }
.sign-in { width: 100%; max-width: 24rem; margin-inline: auto }
.signed-out { visibility: hidden }
.sign-in-again { width: 26rem; border: 0; background: none; box-shadow: none }
.sign-in-again[open] { display: grid; gap: 1rem }
.sign-in-again > .row { order: -1 }
.sign-in-again::backdrop { background: var(--background) }
fieldset[name=code] { display: contents }

@media (width < 56rem) {
  .welcome {
    --tallest: 10rem;
    --binding: 4px;
    grid-template-columns: minmax(0, 24rem);
    gap: 1.5rem;
  }
}

/* Forms */
form:has(.design-fields, .plan-fields) { max-width: none }
.field-row { display: grid; grid-auto-flow: column; grid-auto-columns: 1fr; gap: 1rem }
.field-row input[type=color] { width: 100% }
