// What's beside the quilt while an empty place is selected: the blocks and turns that would fit.
import ../../share/block { Block, Piece, Side }
import ../../share/layout { Layout, Offer, Spot }
import ../../src/fabrics { ListedFabric }
import ./stash { fabric_name }
import ./swatches { Swatch }
import ./turn_buttons { OfferList }

// `on.point` has the block that's being pointed at, or none once it's left. `children` go above
// the list, which may be long.
pub view EmptyPlace(
  layout: Layout,
  spot: Spot,
  basket: List<Block>,
  stash: List<ListedFabric>,
  may_place: Bool,
  on.point: Piece?,
  on.place: Piece,
  children: view(),
) {
  live offers = layout.offers(spot, basket)
  live misfits = misfits_among(basket, @offers)

  <Neighbors layout={layout} spot={spot} stash={stash}/>
  if basket.is_empty() {
    <p class="empty">"The basket is empty. " <a href="/blocks/new">"Record a block"</a></p>
  } else if @offers.is_empty() {
    <p class="empty">"Nothing in the basket fits here. Turning a neighbor may help."</p>
  }
  children()
  if not @offers.is_empty() {
    <h3>"{@offers.size.with_noun("block fits", "blocks fit")} here"</h3>
    <OfferList
      class="fits"
      offers={@offers}
      may_place={may_place}
      on.point={on.point(value)}
      on.place={await on.place(value)}
    />
  }
  if may_place and not @misfits.is_empty() {
    <details>
      <summary>"{@misfits.size.with_noun("block", "blocks")} would clash here"</summary>
      <OfferList
        class="misfits"
        offers={@misfits}
        may_place={true}
        on.point={on.point(value)}
        on.place={await on.place(value)}
      />
    </details>
  }
}

// The blocks that don't fit however they're turned, with each way that they're allowed to lie.
fn misfits_among(basket: [Block], offers: [Offer]) -> List<Offer> {
  offered = Set.of(offers.map(offer => offer.block.id))
  basket
    .filter(block => not offered.has(block.id))
    .map(block => Offer { block, turns: block.design.turns() })
}

view Neighbors(layout: Layout, spot: Spot, stash: List<ListedFabric>) {
  if Side.all.any(side => layout.facing(spot, side) is not none) {
    <ul class="edges" aria-label="Fabrics to avoid">
      for side in Side.all {
        fabric = layout.facing(spot, side) else continue
        <li>
          <Swatch fabric_id={fabric}/>
          <span>"No {fabric_name(stash, fabric)} at the {side.name}"</span>
        </li>
      }
    </ul>
  }
}
