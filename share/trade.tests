import random
import ./layout { Grid, at, block_of }

// Every trade that's offered for `own`, found as the page finds them.
pub fn trades_for(layout: Layout, basket: [Block], own: Spot) -> List<Trade> {
  var trades = List<Trade>()
  for other in layout.grid.spots() {
    for turn in turns_to_get(layout, basket, own, other) {
      got = Piece { block: layout.pieces.get(other)?.block else panic("it's filled"), turn }
      offers = returns(layout, basket, own, other, got)
      expect not offers.is_empty()
      for offer in offers {
        trades.extend(offer.turns.map(it => Trade {
          own,
          got,
          other,
          given: Piece { block: offer.block, turn: it },
        }))
      }
    }
  }

  trades
}

// As in "Star turned right for Boat as made".
pub fn gist(trade: Trade) -> Text {
  [trade.got, trade.given].map(it => "{it.block.design.name} {it.turn.label}").join(" for ")
}

// The four blocks that the tests of trades use, where 1 is Red, 2 is Blue, 3 is Green and 4 is
// Gold.
pub fn block_named(name: Str) -> Block {
  var block = match name {
    "Heart" => block_of(1111, is_upright: true)
    "Star" => block_of(1423)
    "Tree" => block_of(3333, is_upright: true)
    "Boat" => block_of(2242, is_upright: true)
    else => panic("there's no {name}")
  }

  block.design.name = name
  block
}

fn spring_with(names: [Str]) -> Layout {
  var layout = Layout { grid: Grid { rows: 2, columns: 2 } }
  for index, name in names {
    layout.pieces[layout.grid.spots()[index]] = Piece { block: block_named(name), turn: :as_made }
  }

  layout
}

test "an empty place is offered the trades that fit, with a block from the basket in return" {
  layout = spring_with(["Heart", "Star", "Tree"])
  expect trades_for(layout, [], at(2, 2)).is_empty()
  expect trades_for(layout, [block_named("Boat")], at(2, 2)).map(gist) == [
    "Heart as made for Boat as made",
    "Star turned right for Boat as made",
    "Star upside down for Boat as made",
    "Tree as made for Boat as made",
  ]
}

test "a filled place is offered the trades that fit, with its own block in return" {
  layout = spring_with(["Heart", "Star", "Tree", "Boat"])
  expect trades_for(layout, [block_of(9999)], at(1, 2)).map(gist) == [
    "Heart as made for Star as made",
    "Heart as made for Star upside down",
    "Tree as made for Star turned right",
    "Tree as made for Star upside down",
    "Boat as made for Star turned right",
    "Boat as made for Star upside down",
  ]
}

test "the trades are those that leave both blocks out of every clash" (seed: u32) {
  var rng = random.new(seed), layout = Layout { grid: Grid { rows: 3, columns: 3 } }
  for spot in layout.grid.spots() {
    if rng.below(4) == 0 { continue }
    layout.pieces[spot] = Piece { block: draw_block(edit rng), turn: Turn.all[rng.below(4)] }
  }

  basket = List.filled_by(rng.below(3), _ => draw_block(edit rng))
  own = layout.grid.spots()[rng.below(9)]
  expect trades_for(layout, basket, own) == trades_by_trying(layout, basket, own)
}

fn draw_block(edit rng: random.Rng) -> Block {
  block_of([1000, 100, 10, 1].sum(unit => unit * (1 + rng.below(3))), rng.below(3) == 0)
}

fn trades_by_trying(layout: Layout, basket: [Block], own: Spot) -> List<Trade> {
  blocks: [Block] = if layout.pieces.get(own) is some(piece) { [piece.block] } else { basket }
  var trades = List<Trade>()
  for other in layout.grid.spots().filter(spot => spot != own) {
    for got in ways_to_lay(layout.pieces.get(other)?.block else continue) {
      trades.extend(blocks.flat_map(ways_to_lay).map(given => Trade { own, got, other, given }))
    }
  }

  trades.filter(
    it => not traded(layout, it)
      .clashes()
      .any(clash => clash.touches(own) or clash.touches(it.other))
  )
}

fn ways_to_lay(block: Block) -> List<Piece> {
  block.design.turns().map(turn => Piece { block, turn })
}
