/* Arranging: the quilt on the left, and a panel that stays in view on its right. */
.quilt-screen {
  display: grid;
  grid-template-columns: minmax(0, 1fr) 22.5rem;
  gap: 1rem 2rem;
  align-content: start;
  align-items: start;
}
.quilt-screen > * { margin: 0 }
.quilt-screen > header { grid-column: 1 / -1 }
.quilt-screen h1 { overflow-wrap: anywhere }
.wall-frame { overflow-x: auto; padding: 0 .5rem 1rem 0 }

/* A place is at least big enough to tap, and otherwise as big as lets the whole quilt show. */
.wall {
  --binding: 6px;
  --names: 8rem;
  --largest: clamp(3.5rem, (100dvh - 15rem) / var(--rows), 10rem);
  display: grid;
  grid-template: ". numbers" auto "names quilt" auto / var(--names) minmax(calc(2.5rem * var(--columns)), calc(var(--largest) * var(--columns)));
  justify-content: safe center;
}
.wall .patchwork { grid-area: quilt; box-sizing: border-box; width: 100% }
.column-numbers {
  grid-area: numbers;
  display: flex;
  padding: 0 var(--binding) .25rem;
  color: var(--muted-foreground);
  font-size: .85rem;
}
.column-numbers span { flex: 1; text-align: center }
.row-names {
  grid-area: names;
  display: grid;
  grid-auto-rows: minmax(0, 1fr);
  contain: size;
  margin: var(--binding) 0;
  padding: 0;
  list-style: none;
}
.row-names li {
  display: flex;
  gap: .5rem;
  align-items: center;
  min-width: 0;
  margin: 1px 0;
  padding-inline: .5rem;
  border-radius: 8px 0 0 8px;
  line-height: 1.2;
}
.row-names li.mine {
  background: color-mix(in srgb, var(--primary) 13%, transparent);
  font-weight: 600;
}
.row-names div { min-width: 0 }
.row-names small { display: block; color: var(--muted-foreground); font-weight: 400 }
.row-names .name { display: block; overflow: hidden; text-overflow: ellipsis; white-space: nowrap }
.place > button {
  position: absolute;
  inset: 0;
  display: grid;
  place-items: center;
  width: 100%;
  height: 100%;
  padding: 0;
  border-radius: 0;
  color: var(--primary-text);
}
.place > button.mine { background: color-mix(in srgb, var(--primary) 9%, transparent) }
.place > button:hover { z-index: 1; box-shadow: 0 0 0 2px #fff, 0 0 0 3px #0008 }
.place > button[aria-pressed=true] { z-index: 1; box-shadow: 0 0 0 3px #fff, 0 0 0 6px #1d1815 }
.place > button.previewed .block-art { scale: .9; box-shadow: 0 3px 8px #0007 }

.panel {
  position: sticky;
  top: 4.5rem;
  display: grid;
  gap: 1.25rem;
  max-height: calc(100dvh - 12rem);
  overflow-y: auto;
}
.panel [role=tabpanel] {
  display: grid;
  grid-template-columns: minmax(0, 1fr);
  gap: 1.25rem;
  padding: 0;
}
.panel section { display: grid; grid-template-columns: minmax(0, 1fr); gap: .6rem; border: 0 }
.panel section:not(.ready) { padding: 0 }
.panel header { display: flex; align-items: center; justify-content: space-between }
.panel ul { margin: 0; padding: 0; list-style: none }
.panel :is(li, h2, h3, p) { margin: 0 }
.panel small { color: var(--muted-foreground) }
.ready {
  padding: 1rem;
  border-radius: var(--radius);
  background: color-mix(in srgb, #3c8654 14%, transparent);
}
.notes li {
  display: grid;
  grid-template-columns: auto minmax(0, 1fr) auto;
  gap: .6rem;
  padding-block: .6rem;
  border-top: 1px solid var(--border);
}
.notes p { white-space: pre-wrap; overflow-wrap: anywhere }
.basket {
  display: grid;
  grid-template-columns: repeat(auto-fill, minmax(2.75rem, 1fr));
  gap: .4rem;
}
.clashes button, .edges li {
  display: flex;
  gap: .6rem;
  align-items: center;
  width: 100%;
  padding-block: .2rem;
  text-align: start;
}
.offers > li {
  display: grid;
  gap: .3rem;
  padding-block: .6rem;
  border-top: 1px solid var(--border);
}
.offers > li > div:first-child {
  display: flex;
  flex-wrap: wrap;
  gap: 0 .5rem;
  align-items: baseline;
  overflow-wrap: anywhere;
}
.turns { display: grid; grid-template-columns: repeat(4, minmax(0, 5rem)); gap: .25rem }
.turn {
  display: grid;
  grid-template-columns: 100%;
  gap: .15rem;
  padding: .25rem;
  border-radius: 6px;
  text-align: center;
}
.turn small { font-size: .7rem; white-space: nowrap }
.turn:disabled { opacity: 1; cursor: default }
.turn:enabled:hover { background: var(--muted) }
.turn[aria-pressed=true] { box-shadow: 0 0 0 2px var(--primary) }
.turns > li > span {
  display: flex;
  gap: .1rem;
  align-items: center;
  justify-content: center;
  margin-top: .2rem;
  font-size: .75rem;
}
.piece {
  display: grid;
  grid-template-columns: 5.5rem minmax(0, 1fr);
  gap: 1rem;
  align-items: center;
  overflow-wrap: anywhere;
}

/* Trades. The two places may be far apart in a large quilt, so they're ringed. */
.trading .place > button.previewed {
  z-index: 1;
  box-shadow: 0 0 0 3px #fff, 0 0 0 6px var(--primary);
  forced-color-adjust: none;
}
.trade-lead { display: grid; gap: .4rem; justify-items: start }
.block-line {
  display: grid;
  grid-template-columns: 3rem minmax(0, 1fr);
  gap: .75rem;
  align-items: center;
  width: 100%;
  padding-block: .25rem;
  text-align: start;
  overflow-wrap: anywhere;
}
.block-line small { display: block }
button.block-line:hover { background: var(--muted) }
.requests > li {
  display: grid;
  gap: .4rem;
  padding-block: .6rem;
  border-top: 1px solid var(--border);
  overflow-wrap: anywhere;
}
.place-panel h3 { outline: 0; overflow-wrap: anywhere }

/* The look gives a pressed button the contrast theme's highlight, and lets our colors override that. */
@media (forced-colors: active) {
  .panel .turn[aria-pressed=true] { background: Highlight }
  .panel .turn[aria-pressed=true] small { color: HighlightText }
}

/* On a narrow screen, a selected place's panel covers the lower part of the window. */
@media (width < 56rem) {
  .quilt-screen { grid-template-columns: minmax(0, 1fr) }
  .panel { position: static; max-height: none }
  .panel.has-place {
    position: fixed;
    z-index: 20;
    inset: auto 0 0;
    max-height: 46dvh;
    border-radius: 1rem 1rem 0 0;
    box-shadow: 0 -4px 24px #0005;
  }
  .quilt-screen:has(.has-place) { padding-bottom: 46dvh }
  .place > button { scroll-margin-block: 4rem 48dvh }
}

@media (width < 40rem) {
  .wall { --names: 3rem }
  .panel .edges { display: flex; flex-wrap: wrap; gap: 0 1rem; font-size: .85rem }
  .panel .edges li { width: auto; gap: .35rem }
  .row-names li { gap: .2rem; padding-inline: .2rem }
  .row-names .avatar { width: 1.4rem; height: 1.4rem; font-size: .65rem }
  .row-names .name { position: absolute; width: 1px; clip-path: inset(50%) }
}
