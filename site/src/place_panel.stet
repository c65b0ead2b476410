// What's beside the quilt while a place is selected.
import icons { Icon }
import ../../share/block { Block, Piece }
import ../../share/layout { Spot }
import ../../src/fabrics { ListedFabric }
import ../../src/quilts { Quilt }
import ./empty_place { EmptyPlace }
import ./saving { save_layout }
import ./wall { may_arrange }
import ./words { place_name }

// `trial` is a block that's drawn in this place without being saved.
pub view PlacePanel(
  quilt: Quilt,
  spot: Spot,
  basket: List<Block>,
  stash: List<ListedFabric>,
  edit trial: Piece?,
  on.close,
) {
  live is_mine = may_arrange(quilt, spot)

  fn put(piece: Piece?) -> Bool {
    is_saved = await save_layout(quilt, stash, quilt.layout.with_piece(spot, piece))
    @trial = none
    is_saved
  }

  <section class="place-panel" tabindex="-1">
    <header>
      <h2>{place_name(spot)}</h2>
      <button class="ghost icon" aria-label="Close" on.click={on.close()}>
        <Icon name={icons.x}/>
      </button>
    </header>
    if not @is_mine { <p class="muted">{whose_row(quilt, spot)}</p> }
    if quilt.layout.pieces.get(spot) is some(piece) {
      <h3>{piece.block.design.name}</h3>
    } else {
      <EmptyPlace
        layout={quilt.layout}
        spot={spot}
        basket={basket}
        stash={stash}
        may_place={@is_mine}
        on.try_out={@trial = value}
        on.place={_ = await put(value)}
      />
    }
  </section>
}

fn whose_row(quilt: Quilt, spot: Spot) -> Text {
  match quilt.rows.first_where(row => row.number == spot.row)?.arranger {
    some(name) => "{name} arranges this row."
    none => "The coordinator hasn't given this row to anyone yet."
  }
}
