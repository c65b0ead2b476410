// How a member changes their rows of a quilt.
part meanings/arranging

import calls
import server/backend { User }
import ../share/block { Block }
import ../share/layout { Clash, Clashes, Spot, spot_title }
import ../share/steps { Pick, Step }
import ./state { Placement, State, Viewer, viewer_of }

// The blocks that aren't in any quilt, with the oldest first.
export query basket(user: User, db: State) -> List<Block> {
  claim if succeeds {
    every block in result {
      db.place_of(block.id) is none and db.design_of(block.id) == block.design
    }
  }

  claim every id: Text {
    if succeeds and db.design_of(id) is not none and db.place_of(id) is none {
      any block in result { block.id == id }
    }
  }

  claim if succeeds { result.all_distinct(block => block.id) }

  viewer = viewer_of(user)
  db.all_blocks(viewer)
    .map((id, saved) => db.shown_block(viewer, id, saved))
    .filter(block => db.placement(viewer, block.id) is none)
}

// `accepted` has the clashes that the member knows the quilt would have. If a block that they lay
// would be in any other, as when a neighbor has just changed, nothing is saved.
export mutation arrange(
  user: User,
  edit db: State,
  quilt_id: Text,
  steps: List<Step>,
  accepted: Clashes,
) {
  // Each step is taken as it was asked for, and only if the member saw that place as it was.
  claim if succeeds {
    are_laid(db, quilt_id, steps, accepted) and are_as_seen(old db, quilt_id, steps)
  }

  // Any other block that's lifted is back in the basket, and the rest stay as they are.
  claim if succeeds { db.has_same_blocks(old db) }
  claim every id: Text {
    if succeeds and not lays(steps, id) {
      db.place_of(id) == if lifts(steps, id) { none } else { (old db).place_of(id) }
    }
  }

  // Nobody loses a block to someone who picked it second.
  claim every id: Text {
    if succeeds and (old db).place_of(id) is some(place) and not lifts(steps, id) {
      db.place_of(id) == place
    }
  }

  viewer = viewer_of(user)

  // Every block is lifted before any is laid, so that two can swap.
  lift_all(edit db, viewer, quilt_id, steps)
  lay_all(edit db, viewer, quilt_id, steps, accepted)

  made = db.layout(viewer, quilt_id).clashes().filter(clash => lays_into(steps, clash))
  if made.first_where(clash => not accepted.has(clash)) is some(surprise) {
    fabric = db.fabric_name(viewer, surprise.fabric)
    fail calls.invalid("Something has just changed, and {fabric} would now meet itself there.")
  }
}

fn lays_into(steps: [Step], clash: Clash) -> Bool {
  steps.any(step => step.now is not none and clash.touches(step.spot))
}

fn lift_all(edit db: State, viewer: Viewer, quilt_id: Str, steps: [Step]) {
  claim if succeeds { are_as_seen(old db, quilt_id, steps) }
  claim every id: Text {
    if succeeds {
      db.place_of(id) == if lifts(steps, id) { none } else { (old db).place_of(id) }
    }
  }

  for done, step in steps {
    invariant are_as_seen(old db, quilt_id, steps[..done])
    invariant every id: Text {
      db.place_of(id) == if lifts(steps[..done], id) { none } else { (old db).place_of(id) }
    }

    if step.was is some(pick) { lift(edit db, viewer, quilt_id, step.spot, pick) }
  }
}

fn lay_all(edit db: State, viewer: Viewer, quilt_id: Str, steps: [Step], accepted: [Clash]) {
  claim if succeeds { are_laid(db, quilt_id, steps, accepted) }
  claim every id: Text {
    if succeeds {
      (old db).place_of(id) == if lays(steps, id) { none } else { db.place_of(id) }
    }
  }

  for done, step in steps {
    invariant are_laid(db, quilt_id, steps[..done], accepted)
    invariant every id: Text {
      (old db).place_of(id) == if lays(steps[..done], id) { none } else { db.place_of(id) }
    }

    if step.now is some(pick) { lay(edit db, viewer, quilt_id, step.spot, pick, accepted) }
  }
}

fn lift(edit db: State, viewer: Viewer, quilt_id: Str, spot: Spot, pick: Pick) {
  db.check_may_arrange(viewer, quilt_id, spot)
  if db.placement(viewer, pick.block_id)?.lies_at(quilt_id, spot, pick.turn) != true {
    fail calls.invalid("Row {spot.row} has changed since you saw it. Have another look.")
  }

  db.remove_placement(pick.block_id)
}

fn lay(edit db: State, viewer: Viewer, quilt_id: Str, spot: Spot, pick: Pick, accepted: [Clash]) {
  db.check_may_arrange(viewer, quilt_id, spot)
  design = db.block(viewer, pick.block_id).design
  if db.whereabouts(viewer, pick.block_id) is some(place) {
    fail calls.invalid("{design.name} has just been taken. It's in {place}.")
  }

  if not design.may_take(pick.turn) { fail calls.invalid("{design.name} has to stay upright.") }
  if db.is_filled(viewer, quilt_id, spot) {
    fail calls.invalid("{spot_title(spot)} has just been filled.")
  }

  its_own = accepted.filter(clash => clash.touches(spot))
  db.put_placement(pick.block_id, Placement { quilt_id, spot, turn: pick.turn, accepted: its_own })
}
