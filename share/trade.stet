// Trades between two places of a quilt, and which of them fit.
import ./block { Block, Edges, Piece, Side, Turn }
import ./cloth { FabricId }
import ./layout { Layout, Offer, Spot, meeting, opposite }
import ./steps { Pick }

// A trade as its asker sees it. `got` comes from `other` to their `own` place. `given` goes to
// `other`, from their own place or, if that's empty, from the basket. Each has the turn it will
// have.
pub data Trade { own: Spot, got: Piece, other: Spot, given: Piece }

// A trade as it's sent and saved, with the turns that its asker saw at the two places. `own_was` is
// none if theirs was empty.
pub data Terms { own: Spot, got: Pick, other: Spot, given: Pick, own_was: Turn?, other_was: Turn }

// This is none if the other place is empty.
pub fn terms_of(layout: Layout, trade: Trade) -> Terms? {
  Trade { own, got, other, given } = trade
  Terms {
    own,
    got: Pick { block_id: got.block.id, turn: got.turn },
    other,
    given: Pick { block_id: given.block.id, turn: given.turn },
    own_was: layout.pieces.get(own)?.turn,
    other_was: try layout.pieces.get(other)?.turn,
  }
}

pub fn traded(layout: Layout, trade: Trade) -> Layout {
  claim result.grid == layout.grid
  claim every spot: Spot {
    result.pieces.get(spot)
      == if spot == trade.other {
        some(trade.given)
      } else if spot == trade.own {
        some(trade.got)
      } else {
        layout.pieces.get(spot)
      }
  }

  layout.with_piece(trade.own, trade.got).with_piece(trade.other, trade.given)
}

// What NOTES.md means by a trade that fits, apart from whose rows it's in. Only the claims use
// this and the next three.
pub spec fn is_fitting(layout: Layout, basket: [Block], trade: Trade) -> Bool {
  leaves_both_clear(layout, trade)
    and if layout.pieces.get(trade.own) is some(piece) {
      piece.block == trade.given.block
    } else {
      basket.has(trade.given.block)
    }
}

spec fn leaves_both_clear(layout: Layout, trade: Trade) -> Bool {
  Trade { own, got, other, given } = trade
  own != other
    and layout.pieces.get(other)?.block == got.block
    and (got.turn is :as_made or not got.block.design.is_upright)
    and (given.turn is :as_made or not given.block.design.is_upright)
    and is_clear(layout, own, got.edges(), other, given.edges())
    and is_clear(layout, other, given.edges(), own, got.edges())
}

// Whether these edges would be in no clash at `spot`, if `changed` had `theirs`, or were empty.
spec fn is_clear(layout: Layout, spot: Spot, edges: Edges, changed: Spot, theirs: Edges?) -> Bool {
  every next: Spot {
    if next == changed {
      if theirs is some(it) { are_apart(spot, edges, next, it) }
    } else if layout.pieces.get(next) is some(piece) {
      are_apart(spot, edges, next, piece.edges())
    }
  }
}

spec fn are_apart(a: Spot, first: Edges, b: Spot, second: Edges) -> Bool {
  meeting(a, first, b, second) is none and meeting(b, second, a, first) is none
}

// Whether the trade's blocks are where it takes them from, and it fits.
pub fn is_offered(layout: Layout, basket: [Block], trade: Trade) -> Bool {
  claim result == is_fitting(layout, basket, trade)

  Trade { own, got, other, given } = trade
  gap = gap_left(layout, own, other, got) else return false
  is_at_hand = match layout.pieces.get(own) {
    some(piece) => piece.block == given.block
    none => basket.has(given.block)
  }

  is_at_hand and gap.takes_as(given.block, given.turn)
}

// The turns that the block at `other` has in the trades that would bring it to `own`. There may be
// thousands of those, so this stops at the first for each turn.
pub fn turns_to_get(layout: Layout, basket: [Block], own: Spot, other: Spot) -> List<Turn> {
  claim every turn: Turn {
    result.has(turn)
      == (layout.pieces.get(other) is some(there)
        and (any given: Piece {
          is_fitting(layout, basket, Trade {
            own,
            got: Piece { block: there.block, turn },
            other,
            given,
          })
        }))
  }

  block = layout.pieces.get(other)?.block else return []
  Turn.all.filter(turn => {
    gap = gap_left(layout, own, other, Piece { block, turn }) else return false
    match layout.pieces.get(own) {
      some(piece) => gap.takes(piece.block)
      none => basket.any(it => gap.takes(it))
    }
  })
}

// What `other` could get in return, if its block came to `own` as `got`.
pub fn returns(layout: Layout, basket: [Block], own: Spot, other: Spot, got: Piece) -> List<Offer> {
  claim every given: Piece {
    (any offer in result { offer.block == given.block and offer.turns.has(given.turn) })
      == is_fitting(layout, basket, Trade { own, got, other, given })
  }

  gap = gap_left(layout, own, other, got) else return []
  blocks: [Block] = if layout.pieces.get(own) is some(piece) { [piece.block] } else { basket }
  blocks
    .map(block => Offer { block, turns: Turn.all.filter(turn => gap.takes_as(block, turn)) })
    .filter(offer => not offer.turns.is_empty())
}

// The fabrics that would face a place, worked out once for all the blocks that are tried in it.
data Gap { top: FabricId?, right: FabricId?, bottom: FabricId?, left: FabricId? }

// The gap at `other` once its block has come to `own` as `got`, or none if it can't come like that.
// If the two places are neighbors, their seam is left for whatever fills the gap to avoid.
fn gap_left(layout: Layout, own: Spot, other: Spot, got: Piece) -> Gap? {
  claim every given: Piece {
    (result is some(gap) and gap.takes_as(given.block, given.turn))
      == leaves_both_clear(layout, Trade { own, got, other, given })
  }

  if own == other or layout.pieces.get(other)?.block != got.block { return none }
  if not gap_at(layout, own, other, none).takes_as(got.block, got.turn) { return none }
  gap_at(layout, other, own, got.edges())
}

// The gap at `spot`, if `changed` had a block with these edges, or were empty.
fn gap_at(layout: Layout, spot: Spot, changed: Spot, edges: Edges?) -> Gap {
  claim every mine: Edges {
    result.admits(mine) == is_clear(layout, spot, mine, changed, edges)
  }

  Gap {
    top: facing_after(layout, spot, :top, changed, edges),
    right: facing_after(layout, spot, :right, changed, edges),
    bottom: facing_after(layout, spot, :bottom, changed, edges),
    left: facing_after(layout, spot, :left, changed, edges),
  }
}

fn facing_after(layout: Layout, spot: Spot, side: Side, changed: Spot, edges: Edges?) -> FabricId? {
  if spot.beside(side) == changed {
    (try edges).on(opposite(side))
  } else {
    layout.facing(spot, side)
  }
}

fn Gap.takes(self, block: Block) -> Bool { Turn.all.any(turn => @takes_as(block, turn)) }

fn Gap.takes_as(self, block: Block, turn: Turn) -> Bool {
  block.design.may_take(turn) and @admits(block.design.edges.turned(turn))
}

fn Gap.admits(self, edges: Edges) -> Bool {
  @top != edges.top and @right != edges.right and @bottom != edges.bottom and @left != edges.left
}
