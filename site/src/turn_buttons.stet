// Buttons that each offer a block with one of its turns.
import ../../share/block { Piece }
import ../../share/layout { Offer }
import ./block_art { BlockArt, Byline }
import ./previews

pub view OfferList(
  offers: List<Offer>,
  may_place: Bool,
  on.try_out: Piece?,
  on.place: Piece,
  ...ul,
) {
  <ul class="offers" tabindex="-1" ...>
    for offer in offers key offer.block.id {
      <li>
        <div><strong>{offer.block.design.name}</strong><Byline block={offer.block}/></div>
        <div class="turns">
          for turn in offer.turns {
            piece = Piece { block: offer.block, turn }
            <TurnButton
              piece={piece}
              aria-label="{offer.block.design.name}, {turn.label}"
              disabled={not may_place}
              on.try_out={on.try_out(value)}
              on.choose={await on.place(piece)}
            />
          }
        </div>
      </li>
    }
  </ul>
}

pub view TurnButton(piece: Piece, on.try_out: Piece?, on.choose, ...button) {
  fn arrive() {
    if not previews.are_paused { on.try_out(piece) }
  }

  // Only the member can move a pointer or put a finger here.
  fn point() {
    previews.resume()
    on.try_out(piece)
  }

  <button
    class="plain turn"
    on.pointerenter={if event.touch { point() } else { arrive() }}
    on.pointermove={point()}
    on.pointerleave={on.try_out(none)}
    on.focus={arrive()}
    on.blur={on.try_out(none)}
    on.click={await on.choose()}
    ...
  >
    <BlockArt design={piece.block.design} turn={piece.turn}/>
    <small>{piece.turn.label}</small>
  </button>
}
