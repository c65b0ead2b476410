// Draws random moves for agreement.tests. Most are what a page would send, so that quilts fill up
// and get finished, and the rest have one thing wrong.
import random { Rng }
import ./model { Deal, Laid, Model, Move, Person, Sewn, Shape, maker_of }

fn one_of<T: Copy + Owned>(edit rng: Rng, choices: [T]) -> T { choices[rng.below(choices.size)] }
fn rarely(edit rng: Rng) -> Bool { rng.below(8) == 0 }

// Fabric 4 is scarce, so that it's often in just one member's blocks.
fn draw_fabric(edit rng: Rng) -> Int {
  if rarely(edit rng) { 4 } else { 1 + rng.below(3) }
}

pub fn draw_shape(edit rng: Rng) -> Shape {
  choices: List<Person?> = [:ann, :ann, :bo, :bo, :cora, none]
  arrangers = List.filled_by(one_of(edit rng, [1, 2, 2, 3]), _ => one_of(edit rng, choices))
  Shape { columns: 1 + rng.below(3), arrangers }
}

pub fn draw_move(edit rng: Rng, model: Model) -> (Person, Move) {
  numbers = List.filled_by(model.quilts.size, i => i)
  quilt = one_of(edit rng, numbers.filter(it => model.quilts[it].stage is not :deleted))
  laid = model.laid_in(quilt)
  (mover, move): (Person, Move) = match rng.below(65) {
    0 => (:cora, :delete(quilt, laid.size))
    1..=3 => (:cora, :reopen(quilt))
    4..=8 => (:cora, :finish(quilt, model))
    9..=12 => {
      agreed = laid.map(it => it.block).filter(_ => not rarely(edit rng))
      (:cora, :replan(quilt, model.quilts[quilt].shape, draw_shape(edit rng), agreed))
    }
    13..=16 => {
      block = rng.below(model.blocks.size)
      digits = [1000, 100, 10, 1].sum(unit => unit * draw_fabric(edit rng))
      now = Sewn { digits, middle: draw_fabric(edit rng), is_upright: rng.below(3) == 0 }
      var accepted = model.clashes_added(block, now).filter(_ => rng.below(3) > 0)
      if rarely(edit rng) { accepted = accepted.map(((_, seam)) => (quilt, seam)) }
      (maker_of(block), :correct(block, model.blocks[block], now, accepted))
    }
    17..=20 => {
      fabric = 1 + rng.below(4)
      (:ann, :recolor(fabric, model.reds[fabric - 1], u8(rng.below(256))))
    }
    44..=52 => draw_proposal(edit rng, model, quilt)
    53..=61 => draw_answer(edit rng, model)
    62..=64 => (:cora, draw_merge(edit rng, model))
    else => draw_arranging(edit rng, model, quilt)
  }

  (if rarely(edit rng) { one_of(edit rng, Person.all) } else { mover }, move)
}

// Fabrics 5 and 6 are in no block unless a merge puts them there. Merging into those keeps the
// blocks from all ending up with one fabric.
fn draw_merge(edit rng: Rng, model: Model) -> Move {
  (from, into) = (1 + rng.below(6), 1 + rng.below(6))
  accepted = model.clashes_of_merge(from, into).filter(_ => rng.below(3) > 0)
  var seen_reds = copy model.reds
  if rarely(edit rng) { seen_reds[rng.below(6)] = 0 }
  :merge(from, into, seen_reds, accepted)
}

// Empties up to three places, and fills most of them from the basket and from what was lifted. That
// gives placing, turning, moving, swapping and taking out.
fn draw_arranging(edit rng: Rng, model: Model, quilt: Int) -> (Person, Move) {
  shape = model.quilts[quilt].shape
  mover = one_of(edit rng, shape.arrangers) else Person.ann
  places = draw_places(edit rng, shape, mover)
  var lifted = model.laid_in(quilt).filter(it => places.has((it.row, it.column)))
  var free = model.unused() + lifted.map(it => it.block), placed = List<Laid>()
  if rarely(edit rng) { free.push(rng.below(model.blocks.size)) }
  rng.shuffle(edit free)
  for (row, column) in places {
    if rng.below(4) == 0 { continue }
    block = free.pop() else break
    is_kept_upright = model.blocks[block].is_upright and not rarely(edit rng)
    quarters = if is_kept_upright { 0 } else { rng.below(4) }
    placed.push(Laid { quilt, row, column, block, quarters })
  }

  wanted = Model { ..model, laid: model.laid.filter(it => not lifted.has(it)) + placed }
  accepted = wanted.clashes_in(quilt).filter(_ => rng.below(3) > 0)
  if rarely(edit rng) { misremember(edit rng, model, quilt, edit lifted) }
  if lifted.is_empty() and placed.is_empty() { return draw_move(edit rng, model) }
  (mover, :arrange(quilt, lifted, placed, accepted))
}

fn draw_places(edit rng: Rng, shape: Shape, mover: Person) -> List<(Int, Int)> {
  var places = List.filled_by(9, i => (i / 3 + 1, i % 3 + 1))
  own = places.filter(((row, column)) => {
    column <= shape.columns and row <= shape.arrangers.size and shape.arrangers[row - 1] == mover
  })

  if not own.is_empty() and not rarely(edit rng) { places = own }
  rng.shuffle(edit places)
  places.truncate(min(places.size, 1 + rng.below(3)))
  places
}

// Overlooks a block, or lifts one that may be in the other quilt or have another turn.
fn misremember(edit rng: Rng, model: Model, quilt: Int, edit lifted: List<Laid>) {
  if rng.below(2) == 0 or model.laid.is_empty() {
    _ = lifted.pop()
    return
  }

  other = one_of(edit rng, model.laid)
  lifted.push(Laid { ..other, quilt, quarters: (other.quarters + rng.below(2)) % 4 })
}

// Tries some trades, and usually stops at one that fits and is between two members.
fn draw_proposal(edit rng: Rng, model: Model, quilt: Int) -> (Person, Move) {
  (shape, laid) = (model.quilts[quilt].shape, model.laid_in(quilt))
  if laid.is_empty() { return draw_arranging(edit rng, model, quilt) }
  for _ in 0..30 {
    theirs = one_of(edit rng, laid)
    (row, column) = (1 + rng.below(shape.arrangers.size), 1 + rng.below(shape.columns))
    if (row, column) == (theirs.row, theirs.column) { continue }
    (asker, asked) = (shape.arrangers[row - 1], shape.arrangers[theirs.row - 1])
    is_request = asker is not none and asked is not none and asker != asked
    if not is_request and rng.below(16) > 0 { continue }
    got = Laid { ..theirs, row, column, quarters: rng.below(4) }
    seen = model.laid_at_either(got, theirs)
    block = seen.first_where(it => it != theirs)?.block else rng.below(model.blocks.size)
    deal = Deal { got, given: Laid { ..theirs, block, quarters: rng.below(4) }, seen }
    if model.hold_on(deal) is none or rng.below(16) == 0 {
      return (asker else Person.ann, :propose(deal, asked))
    }
  }

  draw_move(edit rng, model)
}

fn draw_answer(edit rng: Rng, model: Model) -> (Person, Move) {
  if model.pleas.is_empty() { return draw_move(edit rng, model) }
  plea = one_of(edit rng, model.pleas)
  match rng.below(6) {
    0 => (one_of(edit rng, Person.all), :withdraw(plea))
    1 => (plea.asked, :answer(plea, false))
    else => (plea.asked, :answer(plea, true))
  }
}
