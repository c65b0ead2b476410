import ../../share/layout { at, block_of, layout_of }

fn filled(layout: Layout, basket: [Block], seed: Int) -> Layout {
  spots = layout.grid.spots().filter(spot => not layout.pieces.has(spot))
  with_suggestions(layout, basket, suggest(layout, spots, basket, seed))
}

test "it finds the only order that works" {
  layout = layout_of(2, 3, [
    (at(1, 1), 1111, :as_made),
    (at(1, 2), 2222, :as_made),
    (at(1, 3), 3333, :as_made),
  ])

  // The two with a 2 on top can't be in the middle, and 2485 can't come just before 1964.
  basket = [1964, 2485, 2787].map(digits => block_of(digits, is_upright: true))
  pieces = filled(layout, basket, each(0..20)).pieces
  expect [1, 2, 3].map(column => pieces.get(at(2, column))?.block.id else "-")
    == ["2787", "1964", "2485"]
}

test "it fills what it can when some place has no answer" {
  layout = layout_of(1, 4, [(at(1, 1), 1111, :as_made)])
  basket = ["second", "third"].map(id => Block { ..block_of(1111), id })
  expect filled(layout, basket, each(0..20)).pieces.size == 2
  expect filled(layout, [], 0) == layout
}

type Fabric = Int where 1 <= it <= 3

test "it never uses a block twice, turns an upright one or makes a clash" (
  made: List<(Fabric, Fabric, Fabric, Fabric, Bool)>,
  seed: u8,
) {
  var basket = List<Block>()
  for index, (top, right, bottom, left, is_upright) in made {
    digits = top * 1000 + right * 100 + bottom * 10 + left
    basket.push(Block { ..block_of(digits, is_upright), id: "{index}" })
  }

  layout = filled(layout_of(2, 3, []), basket, seed)
  pieces = layout.pieces.values()
  expect layout.clashes().is_empty()
  expect Set.of(pieces.map(piece => piece.block.id)).size == pieces.size
  expect pieces.all(piece => piece.turn is :as_made or not piece.block.design.is_upright)
}

test "a suggestion is dropped once its block is taken, or a neighbor gets in its way" {
  (empty, block) = (layout_of(2, 1, []), block_of(1234))
  suggestions = [Suggestion { spot: at(1, 1), piece: Piece { block, turn: :as_made } }]
  expect with_suggestions(empty, [block], suggestions).pieces.size == 1
  expect with_suggestions(empty, [], suggestions) == empty

  crowded = layout_of(2, 1, [(at(each(1, 2), 1), 3333, :as_made)])
  expect with_suggestions(crowded, [block], suggestions) == crowded
}

test "a block isn't drawn twice, even if it's suggested twice or the basket is behind" {
  piece = Piece { block: block_of(1234), turn: :as_made }
  suggestions = [Suggestion { spot: at(1, 1), piece }, Suggestion { spot: at(1, 3), piece }]
  placed = layout_of(1, 3, [(at(1, 1), 1234, :as_made)])
  expect with_suggestions(each(layout_of(1, 3, []), placed), [piece.block], suggestions) == placed
}
