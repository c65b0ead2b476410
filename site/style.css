@import "stet/look";

/* The build works out the page's colors from this one, a madder red. */
@palette { color: #a13d45; gray: warm }

:root {
  --font-size: 16px;
  --font-heading: "Iowan Old Style", "Palatino Linotype", Palatino, Georgia, serif;
  --radius: 10px;
}

.brand { font-family: var(--font-heading); font-size: 1.2rem }
.brand img { width: 1.75rem; border-radius: 4px }
.account { display: flex; gap: .5rem; align-items: center; color: inherit; text-decoration: none }
.list > li:has(> .avatar) { gap: .75rem; align-items: center }

/* Signing in */
.welcome { --tallest: 28rem; --binding: 8px; display: grid; grid-template-columns: minmax(0, 29rem) 24rem; gap: 4rem; place-content: center; align-items: center; min-height: 100dvh; padding: 1.5rem }
.welcome h1 { font-size: 2.75rem }
.doorway { padding-block-start: 12vh }
.sign-in { width: 100%; max-width: 24rem; margin-inline: auto }
.signed-out { visibility: hidden }
.sign-in-again { width: 26rem; border: 0; background: none; box-shadow: none }
.sign-in-again[open] { display: grid; gap: 1rem }
.sign-in-again > .row { order: -1 }
.sign-in-again::backdrop { background: var(--background) }
fieldset[name=code] { display: contents }

@media (width < 56rem) {
  .welcome { --tallest: 10rem; --binding: 4px; grid-template-columns: minmax(0, 24rem); gap: 1.5rem }
}

/* Forms */
form:has(.design-fields, .plan-fields) { max-width: none }
.field-row { display: grid; grid-auto-flow: column; grid-auto-columns: 1fr; gap: 1rem }
.field-row input[type=color] { width: 100% }

/* Galleries of fabrics and blocks */
.tiles {
  display: grid;
  grid-template-columns: repeat(auto-fill, minmax(9.5rem, 1fr));
  gap: 1.25rem;
  padding: 0;
  list-style: none;
}
.tile { margin: 0; border: 1px solid var(--border); border-radius: var(--radius); background: var(--card); overflow: hidden }
.caption { display: flex; align-items: center; justify-content: space-between; padding: .6rem .75rem; overflow-wrap: anywhere }

/* Fabrics. The patterns can't be hidden with `display`, which would stop shapes from using them. */
.fabric-patterns { position: absolute; width: 0; height: 0 }
.swatch { display: block; flex: none; width: 1.4rem; height: 1.4rem; border-radius: 4px }
.fabric > .swatch, .fabric-preview .swatch { width: 100%; height: 4rem; border-radius: 0; zoom: 1.6 }
.fabric-preview { border-radius: var(--radius); overflow: hidden }

/* Blocks */
.block-art { display: block; width: 100%; aspect-ratio: 1 }
.block-art path { stroke: #0003; stroke-width: .5; stroke-linejoin: round }
.block-art .patch { fill: #fbf5e9 }
.block-art .motif { stroke: #fbf5e9; stroke-width: 2.4; paint-order: stroke }
.block-art .patch + .motif { stroke: #0005; stroke-width: 1 }
.upright { white-space: nowrap }
.upright svg { display: inline; width: 1em; height: 1em; vertical-align: -.125em }
.caption small { display: block; color: var(--muted-foreground) }
.filters input[type=search] { width: min(20rem, 100%) }

/* Recording a block. Each edge's field is beside that edge of the picture. */
.design-fields { display: grid; grid-template-columns: 3fr 2fr; gap: 2.5rem; align-items: center }
.compass {
  display: grid;
  grid-template: ". top same" auto "left preview right" auto ". bottom ." auto / 1fr 1.3fr 1fr;
  gap: 1rem;
  align-items: center;
}
.compass > :nth-child(1) { grid-area: top }
.compass > :nth-child(2) { grid-area: right }
.compass > :nth-child(3) { grid-area: bottom }
.compass > :nth-child(4) { grid-area: left }
.compass > .preview { grid-area: preview; box-shadow: 0 2px 10px #0003 }
.compass > .same-edges { grid-area: same; align-self: end; justify-self: start; font-size: .875rem }
.fabric-picker { display: grid; gap: .3rem; min-width: 0; font-weight: 500 }
.fabric-picker > button { width: 100%; min-width: 0; justify-content: start }
.fabric-picker > button span { overflow: hidden; text-overflow: ellipsis; white-space: nowrap }
.patterns { display: grid; grid-template-columns: repeat(5, minmax(0, 1fr)); gap: .25rem }
.patterns label {
  position: relative;
  display: grid;
  grid-template-columns: minmax(0, 1fr);
  gap: .2rem;
  margin: 0;
  justify-items: center;
  padding: .3rem;
  border-radius: 6px;
  font-size: .8rem;
  cursor: pointer;
}
.patterns input { position: absolute; opacity: 0 }
.patterns label:has(:checked) { box-shadow: 0 0 0 2px var(--primary); font-weight: 600 }
.patterns label:has(:focus-visible) { outline: 2px solid var(--ring); outline-offset: 3px }

@media (width < 60rem) {
  .design-fields { grid-template-columns: 1fr }
}

@media (width < 40rem) {
  .compass { grid-template: "preview preview" "top same" "left right" "bottom ." / 1fr 1fr }
  .compass > .preview { width: 11rem; justify-self: center }
}

/* A quilt. It's as large as fits in its parent's width and in --tallest, with a binding round it. */
.patchwork {
  display: grid;
  grid-template-columns: repeat(var(--columns), minmax(0, 1fr));
  box-sizing: content-box;
  width: min(100% - 2 * var(--binding), var(--tallest) * var(--columns) / var(--rows));
  border: var(--binding) solid #4a3c35;
  border-radius: 4px;
  background: var(--card);
  box-shadow: 0 3px 12px #0003;
  isolation: isolate;
  print-color-adjust: exact;
}
.place { position: relative; aspect-ratio: 1; outline: 1px dashed #9a8c7880; outline-offset: -.5px }
.place:has(.block-art) { outline: 0 }
.thumbnail { --tallest: 13rem; --binding: 4px; display: grid; place-items: center; height: 16rem; padding-inline: 1rem; background: var(--muted) }

/* A clash is marked like a hazard, which shows up on any fabric and doesn't rely on color. */
.seam {
  position: absolute;
  z-index: 2;
  inset: 95% 6% -5%;
  border-radius: 1rem;
  background: repeating-linear-gradient(45deg, #e0141e 0 5px, #fff 5px 9px);
  box-shadow: 0 0 0 1.5px #fff, 0 0 0 3px #b00d15;
  pointer-events: none;
}
.seam.beside { inset: 6% -5% 6% 95% }

/* The list of quilts */
.quilt-cards { display: grid; grid-template-columns: repeat(auto-fit, minmax(min(30rem, 100%), 1fr)); gap: 1.5rem; padding: 0; list-style: none }
.quilt-cards > li { position: relative; display: grid; grid-template-columns: 1fr 1fr; align-items: center }
.quilt-cards > li:hover { border-color: var(--primary) }
.quilt-cards > li:only-child .thumbnail { --tallest: 24rem; height: 28rem }
.quilt-cards .stack { --gap: .6rem; min-width: 0; max-width: 26rem; padding: 1.25rem 1.5rem }
.quilt-cards h2 { font-family: var(--font-heading); font-size: 1.6rem; overflow-wrap: anywhere }
.quilt-cards h2 a { color: inherit; text-decoration: none }
.quilt-cards h2 a::after { content: ""; position: absolute; inset: 0 }
.quilt-cards progress { width: 100% }
.my-share { color: var(--primary-text); font-weight: 600 }
.how-it-works { display: grid; grid-template-columns: repeat(auto-fit, minmax(15rem, 1fr)); gap: 1rem; padding: 0 }
.how-it-works li { display: grid; gap: .5rem; align-content: start; margin: 0; counter-increment: step }
.how-it-works li::before { content: counter(step); font: 2.5rem/1 var(--font-heading); color: var(--primary-text) }

@media (width < 40rem) {
  .quilt-cards > li { grid-template-columns: minmax(0, 1fr) }
  .quilt-cards > li:only-child .thumbnail { --tallest: 15rem; height: 18rem }
}

/* Planning a quilt */
.plan-fields { display: grid; grid-template-columns: repeat(auto-fit, minmax(min(20rem, 100%), 1fr)); gap: 2.5rem }
.plan-fields .thumbnail { --tallest: 21rem; height: 24rem; border-radius: var(--radius) }
.plan-fields figcaption { margin-top: .5rem; text-align: center }
.stepper { display: grid; grid-template-columns: auto 3rem auto 1fr; gap: .3rem 0; align-items: center }
.stepper > span { grid-column: 1 / -1; font-weight: 500 }
.stepper output { text-align: center; font-size: 1.2rem; font-weight: 600 }
.arrangers label { display: grid; grid-template-columns: 4.5rem 1fr; align-items: center }
.arrangers select { grid-column: 2 }
.arrangers .link { justify-self: start }

/* Arranging: the quilt on the left, and a panel that stays in view on its right. */
.quilt-screen { display: grid; grid-template-columns: minmax(0, 1fr) 22.5rem; gap: 1rem 2rem; align-content: start; align-items: start }
.quilt-screen > * { margin: 0 }
.quilt-screen > header { grid-column: 1 / -1 }
.quilt-screen h1 { overflow-wrap: anywhere }
.wall-frame { overflow-x: auto; padding: 0 .5rem 1rem 0 }

/* A place is at least big enough to tap, and otherwise as big as lets the whole quilt show. */
.wall {
  --binding: 6px;
  --names: 8rem;
  --largest: clamp(3.5rem, (100dvh - 15rem) / var(--rows), 10rem);
  display: grid;
  grid-template: ". numbers" auto "names quilt" auto / var(--names) minmax(calc(2.5rem * var(--columns)), calc(var(--largest) * var(--columns)));
  justify-content: safe center;
}
.wall .patchwork { grid-area: quilt; box-sizing: border-box; width: 100% }
.column-numbers { grid-area: numbers; display: flex; padding: 0 var(--binding) .25rem; color: var(--muted-foreground); font-size: .85rem }
.column-numbers span { flex: 1; text-align: center }
.row-names { grid-area: names; display: grid; grid-auto-rows: minmax(0, 1fr); contain: size; margin: var(--binding) 0; padding: 0; list-style: none }
.row-names li { display: flex; gap: .5rem; align-items: center; min-width: 0; margin: 1px 0; padding-inline: .5rem; border-radius: 8px 0 0 8px; line-height: 1.2 }
.row-names li.mine { background: color-mix(in srgb, var(--primary) 13%, transparent); font-weight: 600 }
.row-names div { min-width: 0 }
.row-names small { display: block; color: var(--muted-foreground); font-weight: 400 }
.row-names .name { display: block; overflow: hidden; text-overflow: ellipsis; white-space: nowrap }
.place > button { position: absolute; inset: 0; display: grid; place-items: center; width: 100%; height: 100%; padding: 0; border-radius: 0; color: var(--primary-text) }
.place > button.mine { background: color-mix(in srgb, var(--primary) 9%, transparent) }
.place > button:hover { z-index: 1; box-shadow: 0 0 0 2px #fff, 0 0 0 3px #0008 }
.place > button[aria-pressed=true] { z-index: 1; box-shadow: 0 0 0 3px #fff, 0 0 0 6px #1d1815 }
.place > button.trial .block-art { scale: .9; box-shadow: 0 3px 8px #0007 }

.panel { position: sticky; top: 4.5rem; display: grid; gap: 1.25rem; max-height: calc(100dvh - 12rem); overflow-y: auto }
.panel [role=tabpanel] { display: grid; grid-template-columns: minmax(0, 1fr); gap: 1.25rem; padding: 0 }
.panel section { display: grid; grid-template-columns: minmax(0, 1fr); gap: .6rem; border: 0 }
.panel section:not(.ready) { padding: 0 }
.panel header { display: flex; align-items: center; justify-content: space-between }
.panel ul { margin: 0; padding: 0; list-style: none }
.panel :is(li, h2, h3, p) { margin: 0 }
.panel small { color: var(--muted-foreground) }
.ready { padding: 1rem; border-radius: var(--radius); background: color-mix(in srgb, #3c8654 14%, transparent) }
.notes li { display: grid; grid-template-columns: auto minmax(0, 1fr) auto; gap: .6rem; padding-block: .6rem; border-top: 1px solid var(--border) }
.notes p { white-space: pre-wrap; overflow-wrap: anywhere }
.basket { display: grid; grid-template-columns: repeat(auto-fill, minmax(2.75rem, 1fr)); gap: .4rem }
.clashes button, .edges li { display: flex; gap: .6rem; align-items: center; width: 100%; padding-block: .2rem; text-align: start }
.offers > li { display: grid; gap: .3rem; padding-block: .6rem; border-top: 1px solid var(--border) }
.offers > li > div:first-child { display: flex; flex-wrap: wrap; gap: 0 .5rem; align-items: baseline; overflow-wrap: anywhere }
.turns { display: grid; grid-template-columns: repeat(4, minmax(0, 5rem)); gap: .25rem }
.turn { display: grid; grid-template-columns: 100%; gap: .15rem; padding: .25rem; border-radius: 6px; text-align: center }
.turn small { font-size: .7rem; white-space: nowrap }
.turn:disabled { opacity: 1; cursor: default }
.turn:enabled:hover { background: var(--muted) }
.turn[aria-pressed=true] { box-shadow: 0 0 0 2px var(--primary) }
.turns > li > span { display: flex; gap: .1rem; align-items: center; justify-content: center; margin-top: .2rem; font-size: .75rem }
.piece { display: grid; grid-template-columns: 5.5rem minmax(0, 1fr); gap: 1rem; align-items: center; overflow-wrap: anywhere }

/* On a narrow screen, a selected place's panel covers the lower part of the window. */
@media (width < 56rem) {
  .quilt-screen { grid-template-columns: minmax(0, 1fr) }
  .panel { position: static; max-height: none }
  .panel.has-place { position: fixed; z-index: 20; inset: auto 0 0; max-height: 46dvh; border-radius: 1rem 1rem 0 0; box-shadow: 0 -4px 24px #0005 }
  .quilt-screen:has(.has-place) { padding-bottom: 46dvh }
  .place > button { scroll-margin-block: 4rem 48dvh }
}

@media (width < 40rem) {
  .wall { --names: 3rem }
  .panel .edges { display: flex; flex-wrap: wrap; gap: 0 1rem; font-size: .85rem }
  .panel .edges li { width: auto; gap: .35rem }
  .row-names li { gap: .2rem; padding-inline: .2rem }
  .row-names .avatar { width: 1.4rem; height: 1.4rem; font-size: .65rem }
  .row-names .name { position: absolute; width: 1px; clip-path: inset(50%) }
}

/* The sewing sheet */
.sheet-screen .thumbnail { --tallest: 27rem; --binding: 6px; height: 30rem }
.sheet-block { display: flex; gap: .75rem; align-items: center }
.sheet-block .block-art { flex: none; width: 2.5rem }

@media print {
  .shell > header, .screen-only, .sheet-screen .zoomable-buttons { display: none }
  .sheet-screen .thumbnail { background: none }
}
