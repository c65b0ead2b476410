import ./block { Design }

// A block whose edges are the four digits of `digits`, clockwise from the top.
pub fn block_of(digits: Int, is_upright: Bool = false) -> Block {
  edges = Edges {
    top: digits / 1000,
    right: digits / 100 % 10,
    bottom: digits / 10 % 10,
    left: digits % 10,
  }

  design = Design { name: "{digits}", pattern: :star, edges, center: 1, is_upright }
  Block { id: "{digits}", maker: "ann", design }
}

pub fn at(row: Line, column: Line) -> Spot { Spot { row, column } }

pub fn layout_of(rows: Line, columns: Line, placed: [(Spot, Int, Turn)]) -> Layout {
  pieces = Map.of(placed, ((spot, digits, turn)) => (spot, Piece { block: block_of(digits), turn }))
  Layout { grid: Grid { rows, columns }, pieces }
}

test "a turn to the right brings the left edge to the top" {
  edges = block_of(1234).design.edges
  expect edges.turned(:right) == block_of(4123).design.edges
  expect edges.turned(:half) == block_of(3412).design.edges
  expect edges.turned(:left) == block_of(2341).design.edges
}

test "clashes are judged on the edges as turned" {
  // As made, the second block's 2 is at its top. A turn to the left brings that beside the first's.
  pair = layout_of(1, 2, [(at(1, 1), 1234, :as_made), (at(1, 2), 2567, :left)])
  expect pair.clashes() == [Clash { first: at(1, 1), second: at(1, 2), fabric: 2 }]

  // These would clash as they were made.
  expect layout_of(2, 1, [(at(1, 1), 1234, :half), (at(2, 1), 3567, :as_made)]).clashes().is_empty()
}

test "blocks that only share a corner, or are at opposite ends, don't clash" {
  apart = each((at(1, 1), at(2, 2)), (at(1, 12), at(2, 1)), (at(1, 1), at(12, 1)))
  layout = layout_of(12, 12, [(apart.0, 1111, :as_made), (apart.1, 1111, :right)])
  expect layout.clashes().is_empty()
}

test "a place is offered just the turns that avoid all of its neighbors" {
  // The middle place has 3 above it, 5 on its right, 7 below it and 9 on its left.
  layout = layout_of(3, 3, [
    (at(1, 2), 1131, :as_made),
    (at(2, 3), 1151, :right),
    (at(3, 2), 1171, :half),
    (at(2, 1), 1191, :left),
  ])

  basket = [block_of(3522), block_of(7777), block_of(2292), block_of(3222, is_upright: true)]
  expect layout.offers(at(2, 2), basket).map(offer => (offer.block.id, offer.turns))
    == [("3522", [Turn.right, :half, :left]), ("2292", [Turn.as_made, :half, :left])]
}

test "an upright block is only offered as it was made" {
  expect layout_of(1, 1, []).fitting_turns(at(1, 1), block_of(1234, is_upright: true))
    == [Turn.as_made]
}
