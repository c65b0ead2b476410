// How the page asks for a change to a quilt. Placing, turning, swapping, taking out and undoing are
// all a list of steps, which the server takes together or not at all.
import ./block { Turn }
import ./layout { Clash, Layout, Spot }

pub data Pick { block_id: Text, turn: Turn }

// `was` is what the member saw at that place, so that a page that's behind can't undo anything.
pub data Step { spot: Spot, was: Pick? = none, now: Pick? = none }

pub fn steps_between(before: Layout, after: Layout) -> List<Step> {
  before.grid.spots()
    .map(spot => Step { spot, was: pick_at(before, spot), now: pick_at(after, spot) })
    .filter(step => step.was != step.now)
}

fn pick_at(layout: Layout, spot: Spot) -> Pick? {
  piece = try layout.pieces.get(spot)
  Pick { block_id: piece.block.id, turn: piece.turn }
}

pub fn added_clashes(before: Layout, after: Layout) -> List<Clash> {
  claim every clash: Clash {
    result.has(clash) == (after.has_clash(clash) and not before.has_clash(clash))
  }

  earlier = before.clashes()
  after.clashes().filter(clash => not earlier.has(clash))
}
