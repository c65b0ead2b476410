// Buttons that each offer a block with one of its turns.
import ../../share/block { Piece }
import ../../share/layout { Offer }
import ./block_art { BlockArt, Byline }
import ./previewing

pub view OfferList(offers: List<Offer>, may_place: Bool, on.point: Piece?, on.place: Piece, ...ul) {
  <ul class="offers" tabindex="-1" ...>
    for offer in offers key offer.block.id {
      <li>
        <div><strong>{offer.block.design.name}</strong><Byline block={offer.block}/></div>
        <div class="turns">
          for turn in offer.turns {
            piece = Piece { block: offer.block, turn }
            <TurnButton
              piece={piece}
              aria-label="{offer.block.design.name}, {turn.label}"
              disabled={not may_place}
              on.point={on.point(value)}
              on.choose={await on.place(piece)}
            />
          }
        </div>
      </li>
    }
  </ul>
}

// `on.point` has the piece when it's pointed at or gets the focus, and none once it's left.
pub view TurnButton(piece: Piece, on.point: Piece?, on.choose, ...button) {
  fn arrive() {
    if not previewing.is_paused { on.point(piece) }
  }

  // Only the member can move a pointer or put a finger here.
  fn move_here() {
    previewing.resume()
    on.point(piece)
  }

  <button
    class="plain turn"
    on.pointerenter={if event.touch { move_here() } else { arrive() }}
    on.pointermove={move_here()}
    on.pointerleave={on.point(none)}
    on.focus={arrive()}
    on.blur={on.point(none)}
    on.click={await on.choose()}
    ...
  >
    <BlockArt design={piece.block.design} turn={piece.turn}/>
    <small>{piece.turn.label}</small>
  </button>
}
