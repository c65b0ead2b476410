// Draws a quilt, with a mark on each seam where a fabric meets itself.
import ../../share/layout { Clash, Layout, Spot }
import ./block_art { BlockArt }

// `place` draws what's at each place, in reading order.
pub view Patchwork(layout: Layout, place: view(Spot)) {
  live clashes = layout.clashes()

  <div class="patchwork" style.--rows="{layout.grid.rows}" style.--columns="{layout.grid.columns}">
    for spot in layout.grid.spots() key (spot.row, spot.column) {
      <div class="place" data-place="{spot.row},{spot.column}">
        place(spot)
        for clash in @clashes if clash.first == spot key clash.second.row {
          <SeamMark clash={clash}/>
        }
      </div>
    }
  </div>
}

view SeamMark(clash: Clash) {
  <span class="seam" class.beside={clash.first.row == clash.second.row} aria-hidden="true"></span>
}

// A quilt that's only to look at.
pub view QuiltPicture(layout: Layout) {
  <Patchwork layout={layout}>
    view place(spot) {
      if layout.pieces.get(spot) is some(piece) {
        <BlockArt design={piece.block.design} turn={piece.turn}/>
      }
    }
  </Patchwork>
}
