/* Galleries of fabrics and blocks */
.tiles {
  display: grid;
  grid-template-columns: repeat(auto-fill, minmax(9.5rem, 1fr));
  gap: 1.25rem;
  padding: 0;
  list-style: none;
}
.tile {
  margin: 0;
  border: 1px solid var(--border);
  border-radius: var(--radius);
  background: var(--card);
  overflow: hidden;
}
.caption {
  display: flex;
  align-items: center;
  justify-content: space-between;
  padding: .6rem .75rem;
  overflow-wrap: anywhere;
}

/* Fabrics. The patterns can't be hidden with `display`, which would stop shapes from using them. */
.fabric-patterns { position: absolute; width: 0; height: 0 }
.swatch { display: block; flex: none; width: 1.4rem; height: 1.4rem; border-radius: 4px }
.fabric > .swatch, .fabric-preview .swatch {
  width: 100%;
  height: 4rem;
  border-radius: 0;
  zoom: 1.6;
}
.fabric-preview { border-radius: var(--radius); overflow: hidden }

/* Merging two fabrics */
.merge { overflow-wrap: anywhere }
.merge :is(figure, p, ul) { margin: 0 }
.merge > footer { text-align: end }
.merge-pair { display: grid; grid-template-columns: 1fr auto 1fr; gap: .75rem; text-align: center }
.merge-pair > svg { margin-block-start: 2rem }
.merge-pair .swatch { width: 100%; height: 3rem; zoom: 1.6 }

/* Blocks */
.block-art { display: block; width: 100%; aspect-ratio: 1 }
.block-art path { stroke: #0003; stroke-width: .5; stroke-linejoin: round }
.block-art .patch { fill: #fbf5e9 }
.block-art .motif { stroke: #fbf5e9; stroke-width: 2.4; paint-order: stroke }
.block-art .patch + .motif { stroke: #0005; stroke-width: 1 }
.upright { white-space: nowrap }
.upright svg { display: inline; width: 1em; height: 1em; vertical-align: -.125em }
.caption small { display: block; color: var(--muted-foreground) }
.filters { column-gap: 1.5rem }
.filters input[type=search] { width: min(20rem, 100%) }

/* Recording a block. Each edge's field is beside that edge of the picture. */
.design-fields { display: grid; grid-template-columns: 3fr 2fr; gap: 2.5rem; align-items: center }
.compass {
  display: grid;
  grid-template: ". top same" auto "left preview right" auto ". bottom ." auto / 1fr 1.3fr 1fr;
  gap: 1rem;
  align-items: center;
}
.compass > :nth-child(1) { grid-area: top }
.compass > :nth-child(2) { grid-area: right }
.compass > :nth-child(3) { grid-area: bottom }
.compass > :nth-child(4) { grid-area: left }
.compass > .preview { grid-area: preview; box-shadow: 0 2px 10px #0003 }
.compass > .same-edges { grid-area: same; align-self: end; justify-self: start; font-size: .875rem }
.fabric-picker { display: grid; gap: .3rem; min-width: 0; font-weight: 500 }
.fabric-picker > button { width: 100%; min-width: 0; justify-content: start }
.fabric-picker > button span { overflow: hidden; text-overflow: ellipsis; white-space: nowrap }
.patterns { display: grid; grid-template-columns: repeat(5, minmax(0, 1fr)); gap: .25rem }
.patterns label {
  position: relative;
  display: grid;
  grid-template-columns: minmax(0, 1fr);
  gap: .2rem;
  margin: 0;
  justify-items: center;
  padding: .3rem;
  border-radius: 6px;
  font-size: .8rem;
  cursor: pointer;
}
.patterns input { position: absolute; opacity: 0 }
.patterns label:has(:checked) { outline: 2px solid var(--primary); font-weight: 600 }
.patterns label:has(:focus-visible) { outline: 2px solid var(--ring); outline-offset: 3px }

@media (width < 60rem) {
  .design-fields { grid-template-columns: 1fr }
}

@media (width < 40rem) {
  .compass { grid-template: "preview preview" "top same" "left right" "bottom ." / 1fr 1fr }
  .compass > .preview { width: 11rem; justify-self: center }
}
