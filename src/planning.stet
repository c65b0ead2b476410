// What a coordinator does to a quilt: starting it, setting its size, giving out its rows and
// finishing it.
import calls { Edit, Seen }
import server/backend { Staff, Tx, User }
import ../share/layout { Layout }
import ../share/plan { Arrangers, Plan }
import ./state { SavedQuilt, State, is_let_in, viewer_of }

export query plan_of(staff: Staff, db: State, id: Text) -> Plan {
  db.open_quilt(viewer_of(User.of_staff(staff)), id).plan
}

export mutation start(_: Staff, edit db: State, edit tx: Tx, plan: Plan) -> Text {
  check_arrangers(tx, plan.arrangers, [])
  id = tx.new_id()
  db.add_quilt(id, SavedQuilt { plan })
  id
}

// `agreed` has the blocks that the coordinator was told a smaller quilt would have no place for.
export mutation update(
  staff: Staff,
  edit db: State,
  edit tx: Tx,
  id: Text,
  agreed: List<Text>,
  change: Edit<Plan>,
) -> Plan {
  claim if succeeds {
    db.saved_quilt(id)?.plan == result and db.has_same_blocks(old db)
  }

  // A block only leaves if its place is cut off, and the coordinator was told that it would.
  claim every block_id: Text {
    if succeeds and db.place_of(block_id) != (old db).place_of(block_id) {
      agreed.has(block_id)
        and db.place_of(block_id) is none
        and (old db).place_of(block_id) is some(was)
        and was.quilt_id == id
        and (was.spot.row > result.arrangers.size or was.spot.column > result.columns)
    }
  }

  saved = db.open_quilt(viewer_of(User.of_staff(staff)), id)
  plan = change.over(saved.plan)
  check_arrangers(tx, plan.arrangers, saved.plan.arrangers)
  db.put_quilt(id, SavedQuilt { ..saved, plan })
  db.end_lapsed_requests(id)
  if not db.return_loose_blocks(id).all(block_id => agreed.has(block_id)) {
    fail calls.invalid("Someone has just put a block in the part that you're cutting off.")
  }

  plan
}

export mutation finish(staff: Staff, edit db: State, id: Text, seen: Seen<Layout>) {
  viewer = viewer_of(User.of_staff(staff))
  db.put_quilt(id, SavedQuilt { ..db.quilt(viewer, id), is_finished: true })
  db.end_lapsed_requests(id)
  layout = db.layout(viewer, id)
  seen.check_unchanged(layout)
  if not layout.is_ready() {
    fail calls.invalid("It can be finished when every place is filled and no fabric meets itself.")
  }
}

export mutation reopen(staff: Staff, edit db: State, id: Text) {
  saved = db.quilt(viewer_of(User.of_staff(staff)), id)
  db.put_quilt(id, SavedQuilt { ..saved, is_finished: false })
}

// What a coordinator goes by when they delete a quilt.
pub data Progress { name: Text, block_count: Int }

export mutation delete(staff: Staff, edit db: State, id: Text, seen: Seen<Progress>) {
  // Its blocks go back to the basket, and no other quilt loses any.
  claim if succeeds { db.has_same_blocks(old db) }
  claim every block_id: Text {
    was = (old db).place_of(block_id)
    if succeeds {
      db.place_of(block_id) == if was?.quilt_id == id { none } else { was }
    }
  }

  viewer = viewer_of(User.of_staff(staff))
  name = db.open_quilt(viewer, id).plan.name
  seen.check_unchanged(Progress { name, block_count: db.layout(viewer, id).pieces.size })
  db.remove_quilt(id)
  db.end_lapsed_requests(id)
  _ = db.return_loose_blocks(id)
}

// Someone who has left keeps their rows until they're given to another, but gets no new ones.
fn check_arrangers(tx: Tx, arrangers: Arrangers, earlier: [Text?]) {
  for index, arranger in arrangers {
    id = arranger else continue
    if index < earlier.size and earlier[index] == id { continue }
    is_in_circle = is_let_in(tx.members, id)
      and tx.members.get(id) is some(member)
      and not member.disabled
      and not member.invited

    if not is_in_circle {
      fail calls.invalid("Row {index + 1} can only be given to someone who is in the circle.")
    }
  }
}
