// Blocks on a grid, and the seams between them. The page marks clashes and offers blocks by these
// functions, and the server checks each change by them.
import ./block { Block, Edges, Piece, Side, Turn }
import ./cloth { FabricId }

pub const longest_side = 12

// A count of rows or columns, or the number of one.
pub type Line = Int where 1 <= it <= longest_side, "Choose a number from 1 to 12."

// A place in a quilt. Row 1 is at the top, and column 1 is on the left.
pub data Spot { row: Line, column: Line }

pub fn Spot.beside(self, side: Side) -> Spot? {
  match side {
    :top => Spot { row: try Line.of(@row - 1), column: @column }
    :right => Spot { row: @row, column: try Line.of(@column + 1) }
    :bottom => Spot { row: try Line.of(@row + 1), column: @column }
    :left => Spot { row: @row, column: try Line.of(@column - 1) }
  }
}

pub table opposite(side: Side) -> Side {
  :top    => :bottom
  :right  => :left
  :bottom => :top
  :left   => :right
}

pub data Grid { rows: Line, columns: Line }

pub fn Grid.has(self, spot: Spot) -> Bool { spot.row <= @rows and spot.column <= @columns }
pub fn Grid.area(self) -> Int { Int(@rows) * @columns }

// Its places, in reading order.
pub fn Grid.spots(self) -> List<Spot> {
  claim every spot: Spot {
    result.has(spot) == (spot.row <= @rows and spot.column <= @columns)
  }

  claim result.all_distinct(spot => spot)

  var spots = List<Spot>()
  for row in 1..=@rows {
    // It has the rows above this one.
    invariant every spot: Spot {
      spots.has(spot) == (spot.row < row and spot.column <= @columns)
    }

    for column in 1..=@columns {
      invariant every spot: Spot {
        spots.has(spot)
          == ((spot.row < row and spot.column <= @columns)
            or (spot.row == row and spot.column < column))
      }

      spots.push(Spot { row, column })
    }
  }

  spots
}

// A seam where `fabric` meets itself. `first` is above `second`, or to its left.
pub data Clash { first: Spot, second: Spot, fabric: FabricId }

pub fn Clash.touches(self, spot: Spot) -> Bool { @first == spot or @second == spot }

// Clashes are listed in the reading order of their first places. Of one place's two, the seam on
// its right comes before the one below it. No two seams have the same position.
pub fn Clash.position(self) -> (Line, Line, Line) { (@first.row, @first.column, @second.row) }

pub fn spot_name(spot: Spot) -> Text { "row {spot.row}, column {spot.column}" }

// The same, to begin a sentence or a heading.
pub fn spot_title(spot: Spot) -> Text { spot_name(spot).replace("row", "Row") }

pub fn seam_name(clash: Clash) -> Text {
  (first, second) = (clash.first, clash.second)
  if first.row == second.row {
    "in row {first.row}, between columns {first.column} and {second.column}"
  } else {
    "in column {first.column}, between rows {first.row} and {second.row}"
  }
}

const most_seams = 2 * longest_side * (longest_side - 1)

pub type Clashes = List<Clash> where it.size <= most_seams, "No quilt has that many seams."

pub data Layout { grid: Grid, pieces: Map<Spot, Piece> = Map() }

pub spec fn Layout.has_no_block_twice(self) -> Bool {
  every a, first in @pieces {
    every b, second in @pieces { a == b or first.block.id != second.block.id }
  }
}

pub fn Layout.has_block(self, id: Str) -> Bool { @pieces.any((_, piece) => piece.block.id == id) }

// With none, the place is emptied.
pub fn Layout.with_piece(take self, spot: Spot, take piece: Piece?) -> Layout {
  claim result.grid == old @grid and result.pieces.get(spot) == old piece
  claim every other: Spot {
    other == spot or result.pieces.get(other) == (old @pieces).get(other)
  }

  match take piece {
    some(placed) => @pieces[spot] = placed
    none => _ = @pieces.swap_remove(spot)
  }

  self
}

// Either place may be empty. The blocks keep their turns.
pub fn Layout.swapped(self, a: Spot, b: Spot) -> Layout {
  claim result.grid == @grid
  claim result.pieces.get(a) == @pieces.get(b) and result.pieces.get(b) == @pieces.get(a)
  claim every spot: Spot {
    spot == a or spot == b or result.pieces.get(spot) == @pieces.get(spot)
  }

  claim if @has_no_block_twice() { result.has_no_block_twice() }

  @with_piece(a, @pieces.get(b)).with_piece(b, @pieces.get(a))
}

// The blocks that would have no place if the quilt were this size.
pub fn Layout.outside(self, grid: Grid) -> List<Block> {
  claim every block: Block {
    result.has(block) == (any spot: Spot {
      @grid.has(spot) and not grid.has(spot) and @pieces.get(spot)?.block == block
    })
  }

  @grid.spots().filter(spot => not grid.has(spot)).filter_map(spot => @pieces.get(spot)?.block)
}

pub fn Layout.resized(self, grid: Grid) -> Layout {
  var pieces = copy @pieces
  pieces.retain((spot, _) => grid.has(spot))
  Layout { grid, pieces }
}

// The fabric that meets itself between two blocks, if the second is just to the right of the first
// or just below it. This is what the brief means by a clash, and only the claims use it.
pub spec fn meeting(a: Spot, first: Edges, b: Spot, second: Edges) -> FabricId? {
  if a.row == b.row and a.column + 1 == b.column and first.right == second.left {
    first.right
  } else if a.column == b.column and a.row + 1 == b.row and first.bottom == second.top {
    first.bottom
  } else {
    none
  }
}

pub spec fn Layout.has_clash(self, clash: Clash) -> Bool {
  @pieces.get(clash.first) is some(first)
    and @pieces.get(clash.second) is some(second)
    and meeting(clash.first, first.edges(), clash.second, second.edges()) == clash.fabric
}

// Whether these edges would clash with any block in the quilt, if they were at `spot`.
spec fn Layout.would_clash(self, spot: Spot, edges: Edges) -> Bool {
  any other: Spot {
    @pieces.get(other) is some(piece)
      and (meeting(spot, edges, other, piece.edges()) is not none
        or meeting(other, piece.edges(), spot, edges) is not none)
  }
}

// The fabric that faces `spot` across its seam on this side, or none if there's no block there.
pub fn Layout.facing(self, spot: Spot, side: Side) -> FabricId? {
  neighbor = try @pieces.get(try spot.beside(side))
  neighbor.edges().on(opposite(side))
}

// This ignores whatever is at `spot` now.
pub fn Layout.fits(self, spot: Spot, edges: Edges) -> Bool {
  claim result == not @would_clash(spot, edges)

  @facing(spot, :top) != edges.top
    and @facing(spot, :right) != edges.right
    and @facing(spot, :bottom) != edges.bottom
    and @facing(spot, :left) != edges.left
}

pub fn Layout.clashes(self) -> List<Clash> {
  claim every clash: Clash { result.has(clash) == @has_clash(clash) }
  claim result.all_distinct(clash => clash)

  var found = List<Clash>()
  for spot, _ in @pieces {
    invariant every clash: Clash {
      found.has(clash) == (@has_clash(clash) and not _rest.has(clash.first))
    }

    found.extend(@clashes_after(spot))
  }

  found
}

// Whether it could be sewn as it is.
pub fn Layout.is_ready(self) -> Bool {
  claim result
    == ((every spot: Spot { not @grid.has(spot) or @pieces.has(spot) })
      and (every clash: Clash { not @has_clash(clash) }))

  @grid.spots().all(spot => @pieces.has(spot)) and @clashes().is_empty()
}

// Each seam is to the right of just one place, or below it.
fn Layout.clashes_after(self, first: Spot) -> List<Clash> {
  claim every clash: Clash {
    result.has(clash) == (clash.first == first and @has_clash(clash))
  }

  claim result.all_distinct(clash => clash)

  var found = List<Clash>()
  if @clash_across(first, :right) is some(clash) { found.push(clash) }
  if @clash_across(first, :bottom) is some(clash) { found.push(clash) }
  found
}

fn Layout.clash_across(self, first: Spot, side: Side) -> Clash? {
  fabric = (try @pieces.get(first)).edges().on(side)
  if @facing(first, side) != fabric { return none }
  Clash { first, second: try first.beside(side), fabric }
}

// A block, and each way that it could be turned for some place.
pub data Offer { block: Block, turns: List<Turn> }

// The blocks in `basket` that would fit at `spot`.
pub fn Layout.offers(self, spot: Spot, basket: [Block]) -> List<Offer> {
  claim every offer in result {
    basket.has(offer.block)
      and offer.turns == @fitting_turns(spot, offer.block)
      and not offer.turns.is_empty()
  }

  claim every block in basket {
    @fitting_turns(spot, block).is_empty() or (any offer in result { offer.block == block })
  }

  basket
    .map(block => Offer { block, turns: @fitting_turns(spot, block) })
    .filter(offer => not offer.turns.is_empty())
}

pub fn Layout.fitting_turns(self, spot: Spot, block: Block) -> List<Turn> {
  claim every turn: Turn {
    result.has(turn)
      == (block.design.may_take(turn) and not @would_clash(spot, block.design.edges.turned(turn)))
  }

  // An upright block is never offered on its side, or upside down.
  claim if block.design.is_upright {
    every turn in result { turn is :as_made }
  }

  design = block.design
  Turn.all.filter(turn => design.may_take(turn) and @fits(spot, design.edges.turned(turn)))
}

// Taking an offer never adds a clash to the quilt.
pub proof fn an_offer_adds_no_clash(
  before: Layout,
  after: Layout,
  spot: Spot,
  piece: Piece,
  clash: Clash,
) {
  require before.fitting_turns(spot, piece.block).has(piece.turn)
  require after.pieces.get(spot) == piece
  require every other: Spot {
    other == spot or after.pieces.get(other) == before.pieces.get(other)
  }

  claim if after.has_clash(clash) { before.has_clash(clash) }
}
