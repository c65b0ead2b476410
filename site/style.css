@import "stet/look";

/* The build works out the page's colors from this one, a madder red. */
@palette { color: #a13d45; gray: warm }

:root {
  --font-size: 16px;
  --font-heading: "Iowan Old Style", "Palatino Linotype", Palatino, Georgia, serif;
  --radius: 10px;
}

.brand { font-family: var(--font-heading); font-size: 1.2rem }
.brand img { width: 1.75rem; border-radius: 4px }
.account { display: flex; gap: .5rem; align-items: center; color: inherit; text-decoration: none }

/* Signing in */
.doorway { padding-block-start: 12vh }
.sign-in { width: 100%; max-width: 24rem; margin-inline: auto }
.signed-out { visibility: hidden }
.sign-in-again { width: 26rem; border: 0; background: none; box-shadow: none }
.sign-in-again[open] { display: grid; gap: 1rem }
.sign-in-again > .row { order: -1 }
.sign-in-again::backdrop { background: var(--background) }
fieldset[name=code] { display: contents }

/* Forms */
.field-row { display: grid; grid-auto-flow: column; grid-auto-columns: 1fr; gap: 1rem }
.field-row input[type=color] { width: 100% }

/* Galleries of fabrics and blocks */
.tiles {
  display: grid;
  grid-template-columns: repeat(auto-fill, minmax(9.5rem, 1fr));
  gap: 1.25rem;
  padding: 0;
  list-style: none;
}
.tile { margin: 0; border: 1px solid var(--border); border-radius: var(--radius); background: var(--card); overflow: hidden }
.caption { display: flex; align-items: center; justify-content: space-between; padding: .6rem .75rem; overflow-wrap: anywhere }

/* Fabrics. The patterns can't be hidden with `display`, which would stop shapes from using them. */
.fabric-patterns { position: absolute; width: 0; height: 0 }
.swatch { display: block; flex: none; width: 1.4rem; height: 1.4rem; border-radius: 4px }
.fabric > .swatch, .fabric-preview .swatch { width: 100%; height: 4rem; border-radius: 0; zoom: 1.6 }
.fabric-preview { border-radius: var(--radius); overflow: hidden }
