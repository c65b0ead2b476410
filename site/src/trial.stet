// Draws a block or a trade that the member is trying out, without saving it.
import ../../share/block { Block, Piece }
import ../../share/layout { Clash, Layout, Spot }
import ../../share/trade { Trade, is_offered, traded }

// Someone else may take a block while it's being tried out, and it mustn't then be drawn twice.
pub fn with_trial(layout: Layout, basket: [Block], selected: Spot?, trial: Piece?) -> Layout {
  claim if layout.has_no_block_twice() { result.has_no_block_twice() }
  claim every other: Spot {
    selected == other or result.pieces.get(other) == layout.pieces.get(other)
  }

  // A block that's in the quilt may be shown turned, but is never hidden.
  claim every spot, piece in layout.pieces { result.pieces.get(spot)?.block == piece.block }

  (some(spot), some(piece)) = (selected, trial) else return layout
  is_unused = basket.has(piece.block) and not layout.has_block(piece.block.id)
  may_show = if layout.pieces.get(spot) is some(it) { it.block == piece.block } else { is_unused }
  if may_show { layout.with_piece(spot, piece) } else { layout }
}

// The basket may be behind the quilt, so this doesn't take its word that a block is unused.
pub fn with_trade(layout: Layout, basket: [Block], trade: Trade) -> Layout {
  claim if layout.has_no_block_twice() { result.has_no_block_twice() }
  claim every clash: Clash {
    if result.has_clash(clash) { layout.has_clash(clash) }
  }

  is_twice = not layout.pieces.has(trade.own) and layout.has_block(trade.given.block.id)
  if is_offered(layout, basket, trade) and not is_twice { traded(layout, trade) } else { layout }
}
