// What's beside the quilt while a placed block is selected.
import icons { Icon }
import ../../share/block { Piece, Side }
import ../../share/layout { Layout, Spot }
import ../../src/fabrics { ListedFabric }
import ./block_art { BlockArt, Byline }
import ./stash { fabric_name }
import ./swatches { Swatch }
import ./turn_buttons { TurnButton }

pub view PieceDetails(layout: Layout, spot: Spot, piece: Piece, stash: List<ListedFabric>) {
  <div class="piece">
    <BlockArt design={piece.block.design} turn={piece.turn}/>
    <div>
      <h3>{piece.block.design.name}</h3>
      <Byline block={piece.block}/>
      <p>"It lies {piece.turn.label}."</p>
    </div>
  </div>
  <ul class="edges" aria-label="Its edges, as it lies">
    for side in Side.all {
      fabric = piece.edges().on(side)
      <li>
        <Swatch fabric_id={fabric}/>
        <span>"{side.label}: {fabric_name(stash, fabric)}"</span>
        if layout.facing(spot, side) == fabric { <span class="badge danger">"Clashes"</span> }
      </li>
    }
  </ul>
}

// Each way that a block may lie, and whether it would fit like that.
pub view Turns(layout: Layout, spot: Spot, piece: Piece, on.point: Piece?, on.turn: Piece) {
  live fitting = layout.fitting_turns(spot, piece.block)

  if piece.block.design.is_upright {
    <p class="muted">"It has to stay upright, so it can't be turned."</p>
  } else {
    <ul class="turns">
      for turn in piece.block.design.turns() {
        turned = Piece { block: piece.block, turn }
        <li>
          <TurnButton
            piece={turned}
            aria-label="Lay it {turn.label}"
            aria-pressed={turn == piece.turn}
            on.point={on.point(value)}
            on.choose={await on.turn(turned)}
          />
          if @fitting.has(turn) {
            <span class="success"><Icon name={icons.check}/>"Fits"</span>
          } else {
            <span class="danger"><Icon name={icons.x}/>"Clashes"</span>
          }
        </li>
      }
    </ul>
  }
}
