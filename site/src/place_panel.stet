// What's beside the quilt while a place is selected.
import icons { Icon }
import ../../share/block { Block, Piece }
import ../../share/layout { Spot, spot_title }
import ../../src/fabrics { ListedFabric }
import ../../src/quilts { Quilt }
import ./empty_place { EmptyPlace }
import ./filled_place { PieceDetails, Turns }
import ./permissions { may_arrange }
import ./previewing { previewer }
import ./saving { save_layout }
import ./trade_picker { TradeLead, TradePicker }
import ./undo { take_out_at }

// While `is_moving`, the next place that's chosen on the quilt gets this one's block. `on.move` has
// that block's id, or none to call the move off. `on.traded` is TradePicker's.
pub view PlacePanel(
  quilt: Quilt,
  spot: Spot,
  basket: List<Block>,
  stash: List<ListedFabric>,
  previews: previewer,
  is_moving: Bool,
  on.move: Text?,
  on.traded: Spot,
  on.close,
) {
  var is_trading = false

  live is_mine = may_arrange(quilt, spot)

  fn put(piece: Piece) {
    previews.point_at_block(none)
    _ = await save_layout(quilt, stash, quilt.layout.with_piece(spot, piece))
  }

  <section class="place-panel" tabindex="-1">
    <header>
      <h2>{spot_title(spot)}</h2>
      <button class="ghost icon" aria-label="Close" on.click={on.close()}>
        <Icon name={icons.x}/>
      </button>
    </header>
    if not @is_mine and not quilt.is_finished { <p class="muted">{whose_row(quilt, spot)}</p> }
    if @is_trading and @is_mine {
      <TradePicker
        quilt={quilt}
        own={spot}
        basket={basket}
        previews={previews}
        on.traded={await on.traded(value)}
        on.cancel={@is_trading = false}
      />
    } else if quilt.layout.pieces.get(spot) is some(piece) {
      if is_moving {
        <p role="status">
          "Choose a place in your rows for {piece.block.design.name}. If there's a block there, they'll swap."
        </p>
        <button autofocus on.click={on.move(none)}>"Leave it here"</button>
      } else {
        <PieceDetails layout={quilt.layout} spot={spot} piece={piece} stash={stash}/>
      }
      if @is_mine and not is_moving {
        <Turns
          layout={quilt.layout}
          spot={spot}
          piece={piece}
          on.point={previews.point_at_block(value)}
          on.turn={await put(value)}
        />
        <div class="row">
          <button on.click={on.move(piece.block.id)}>
            <Icon name={icons.move}/>"Move or swap"
          </button>
          <button on.click={await take_out_at(quilt, spot)}>
            <Icon name={icons.undo_2}/>
            "Take out"
          </button>
        </div>
        <TradeLead quilt={quilt} own={spot} basket={basket} on.find={@is_trading = true}/>
      }
    } else {
      <EmptyPlace
        layout={quilt.layout}
        spot={spot}
        basket={basket}
        stash={stash}
        may_place={@is_mine}
        on.point={previews.point_at_block(value)}
        on.place={await put(value)}
      >
        if @is_mine {
          <TradeLead quilt={quilt} own={spot} basket={basket} on.find={@is_trading = true}/>
        }
      </EmptyPlace>
    }
  </section>
}

fn whose_row(quilt: Quilt, spot: Spot) -> Text {
  match quilt.rows.first_where(row => row.number == spot.row)?.arranger {
    some(name) => "{name} arranges this row."
    none => "The coordinator hasn't given this row to anyone yet."
  }
}
