// What a quilt's screen offers its member. The server decides again, in src/access.stet.
import ../../share/block { Block, Piece }
import ../../share/layout { Spot }
import ../../share/trade { Trade, is_offered }
import ../../src/quilts { Quilt, Row }

pub fn may_arrange(quilt: Quilt, spot: Spot) -> Bool {
  not quilt.is_finished and quilt.rows.any(row => row.number == spot.row and row.is_mine)
}

// The block at this place, if the member may arrange it.
pub fn own_piece(quilt: Quilt, spot: Spot) -> Piece? {
  if may_arrange(quilt, spot) { quilt.layout.pieces.get(spot) } else { none }
}

// This place's row, if anyone arranges it.
pub fn arranged_row(quilt: Quilt, spot: Spot) -> Row? {
  quilt.rows.first_where(row => row.number == spot.row and row.arranger is not none)
}

// Whether the member could make this trade, or ask for it.
pub fn may_propose(quilt: Quilt, basket: [Block], trade: Trade) -> Bool {
  may_arrange(quilt, trade.own)
    and arranged_row(quilt, trade.other) is not none
    and is_offered(quilt.layout, basket, trade)
}
