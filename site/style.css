@import "stet/look";

/* The build works out the page's colors from this one, a madder red. */
@palette { color: #a13d45; gray: warm }

:root {
  --font-size: 16px;
  --font-heading: "Iowan Old Style", "Palatino Linotype", Palatino, Georgia, serif;
  --radius: 10px;
}

.brand { font-family: var(--font-heading); font-size: 1.2rem }
.brand img { width: 1.75rem; border-radius: 4px }
.account { display: flex; gap: .5rem; align-items: center; color: inherit; text-decoration: none }

/* Signing in */
.doorway { padding-block-start: 12vh }
.sign-in { width: 100%; max-width: 24rem; margin-inline: auto }
.signed-out { visibility: hidden }
.sign-in-again { width: 26rem; border: 0; background: none; box-shadow: none }
.sign-in-again[open] { display: grid; gap: 1rem }
.sign-in-again > .row { order: -1 }
.sign-in-again::backdrop { background: var(--background) }
fieldset[name=code] { display: contents }
