// What's beside the quilt while an empty place is selected: the blocks and turns that would fit.
import ../../share/block { Block, Piece, Side, Turn }
import ../../share/layout { Layout, Offer, Spot }
import ../../src/fabrics { ListedFabric }
import ./block_art { BlockArt, Byline }
import ./previews
import ./swatches { Swatch }
import ./words { fabric_name }

// `on.try_out` has the block that's being pointed at, or none once it's left. `children` go above
// the list, which may be long.
pub view EmptyPlace(
  layout: Layout,
  spot: Spot,
  basket: List<Block>,
  stash: List<ListedFabric>,
  may_place: Bool,
  on.try_out: Piece?,
  on.place: Piece,
  children: view(),
) {
  live offers = layout.offers(spot, basket)
  live misfits = misfits_among(basket, @offers)

  <Neighbors layout={layout} spot={spot} stash={stash}/>
  if basket.is_empty() {
    <p class="empty">"The basket is empty. " <a href="/blocks/new">"Record a block"</a></p>
  } else if @offers.is_empty() {
    <p class="empty">"Nothing in the basket fits here. Turning a neighbor may help."</p>
  }
  children()
  if not @offers.is_empty() {
    <h3>"{@offers.size.with_noun("block fits", "blocks fit")} here"</h3>
    <OfferList
      class="fits"
      offers={@offers}
      may_place={may_place}
      on.try_out={on.try_out(value)}
      on.place={await on.place(value)}
    />
  }
  if may_place and not @misfits.is_empty() {
    <details>
      <summary>"{@misfits.size.with_noun("block", "blocks")} would clash here"</summary>
      <OfferList
        class="misfits"
        offers={@misfits}
        may_place={true}
        on.try_out={on.try_out(value)}
        on.place={await on.place(value)}
      />
    </details>
  }
}

// The blocks that don't fit however they're turned, with each way that they're allowed to lie.
fn misfits_among(basket: [Block], offers: [Offer]) -> List<Offer> {
  offered = Set.of(offers.map(offer => offer.block.id))
  basket
    .filter(block => not offered.has(block.id))
    .map(block => Offer { block, turns: block.design.turns() })
}

view Neighbors(layout: Layout, spot: Spot, stash: List<ListedFabric>) {
  if Side.all.any(side => layout.facing(spot, side) is not none) {
    <ul class="edges" aria-label="Fabrics to avoid">
      for side in Side.all {
        fabric = layout.facing(spot, side) else continue
        <li>
          <Swatch fabric_id={fabric}/>
          <span>"No {fabric_name(stash, fabric)} at the {side.name}"</span>
        </li>
      }
    </ul>
  }
}

pub view OfferList(
  offers: List<Offer>,
  may_place: Bool,
  on.try_out: Piece?,
  on.place: Piece,
  ...ul,
) {
  <ul class="offers" tabindex="-1" ...>
    for offer in offers key offer.block.id {
      <li>
        <div><strong>{offer.block.design.name}</strong><Byline block={offer.block}/></div>
        <div class="turns">
          for turn in offer.turns {
            piece = Piece { block: offer.block, turn }
            <TurnButton
              piece={piece}
              aria-label="{offer.block.design.name}, {turn.label}"
              disabled={not may_place}
              on.try_out={on.try_out(value)}
              on.choose={await on.place(piece)}
            />
          }
        </div>
      </li>
    }
  </ul>
}

pub view TurnButton(piece: Piece, on.try_out: Piece?, on.choose, ...button) {
  fn arrive() {
    if not previews.are_paused { on.try_out(piece) }
  }

  // Only the member can move a pointer or put a finger here.
  fn point() {
    previews.resume()
    on.try_out(piece)
  }

  <button
    class="plain turn"
    on.pointerenter={if event.touch { point() } else { arrive() }}
    on.pointermove={point()}
    on.pointerleave={on.try_out(none)}
    on.focus={arrive()}
    on.blur={on.try_out(none)}
    on.click={await on.choose()}
    ...
  >
    <BlockArt design={piece.block.design} turn={piece.turn}/>
    <small>{piece.turn.label}</small>
  </button>
}
