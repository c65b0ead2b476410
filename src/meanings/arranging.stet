// What the claims about arranging mean.
part of arranging

spec fn lifts(steps: [Step], id: Str) -> Bool {
  any step in steps { step.was?.block_id == id }
}

spec fn lays(steps: [Step], id: Str) -> Bool {
  any step in steps { step.now?.block_id == id }
}

spec fn are_as_seen(db: State, quilt_id: Str, steps: [Step]) -> Bool {
  every step in steps {
    if step.was is some(pick) { db.is_at(pick.block_id, quilt_id, step.spot, pick.turn) }
  }
}

// The rule on clashes goes by what's saved as accepted, so this ties that to the call.
spec fn are_laid(db: State, quilt_id: Str, steps: [Step], accepted: [Clash]) -> Bool {
  every step in steps {
    if step.now is some(pick) {
      db.is_at(pick.block_id, quilt_id, step.spot, pick.turn)
        and db.place_of(pick.block_id) is some(place)
        and (every clash: Clash {
          place.accepted.has(clash) == (accepted.has(clash) and clash.touches(step.spot))
        })
    }
  }
}
