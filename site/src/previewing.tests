import ../../share/layout { at, block_of, layout_of }

test "a block that has just been placed isn't previewed elsewhere, though the basket is behind" {
  layout = layout_of(1, 3, [(at(1, 1), 1234, :as_made)])
  turned = Piece { block: block_of(1234), turn: :half }
  expect with_block(layout, [turned.block], at(1, 3), turned) == layout
  expect with_block(layout, [], at(1, 1), turned) == layout_of(1, 3, [(at(1, 1), 1234, :half)])
}

test "nor is it previewed in a trade" {
  layout = layout_of(1, 5, [(at(1, 1), 1234, :as_made), (at(1, 3), 5678, :as_made)])
  (got, given) =
    (Piece { block: block_of(5678), turn: :half }, Piece { block: block_of(1234), turn: :half })
  expect with_trade(layout, [given.block], Trade { own: at(1, 5), got, other: at(1, 3), given })
    == layout
}
