// How the page asks for a change to a quilt. Placing, turning, swapping, taking out and undoing are
// all a list of steps, which the server takes together or not at all.
import ./block { Turn }
import ./layout { Clash, Layout, Spot }

pub data Pick { block_id: Text, turn: Turn }

// `was` is what the member saw at that place, so that a page that's behind can't undo anything.
pub data Step { spot: Spot, was: Pick? = none, now: Pick? = none }

// There's one step for each place that differs, and none for any other.
pub fn steps_between(before: Layout, after: Layout) -> List<Step> {
  claim every step: Step {
    result.has(step)
      == (before.grid.has(step.spot)
        and step.was != step.now
        and step.was == pick_at(before, step.spot)
        and step.now == pick_at(after, step.spot))
  }

  claim result.all_distinct(step => step.spot)

  before.grid.spots()
    .map(spot => Step { spot, was: pick_at(before, spot), now: pick_at(after, spot) })
    .filter(step => step.was != step.now)
}

fn pick_at(layout: Layout, spot: Spot) -> Pick? {
  claim result?.block_id == layout.pieces.get(spot)?.block.id
  claim result?.turn == layout.pieces.get(spot)?.turn

  piece = try layout.pieces.get(spot)
  Pick { block_id: piece.block.id, turn: piece.turn }
}

pub fn added_clashes(before: Layout, after: Layout) -> List<Clash> {
  claim every clash: Clash {
    result.has(clash) == (after.has_clash(clash) and not before.has_clash(clash))
  }

  earlier = before.clashes()
  after.clashes().filter(clash => not earlier.has(clash))
}
