// How a coordinator merges one fabric into another, when a cloth has been listed twice. This has
// the two calls and their refusals. merge.stet says what becomes of a block.
part meanings/merging
part merge_effects

import calls { Seen }
import server/backend { Staff, Tx, User }
import ../share/cloth { Cloth, FabricId }
import ../share/layout { Clash, Spot }
import ./blocks { QuiltClash, warning_text }
import ./merge { Merge }
import ./state { State, Viewer, viewer_of }

// All that a coordinator's yes depends on.
pub data Decision { merge: Merge, from: Cloth, into: Cloth, new_clashes: List<QuiltClash> }

// There's one warning for each new clash.
pub data Preview { decision: Decision, block_count: Int, warnings: List<Text> }

export query preview(staff: Staff, db: State, merge: Merge) -> Preview {
  claim if succeeds {
    result.decision.merge == merge and is_true_to(db, result.decision)
  }

  viewer = viewer_of(User.of_staff(staff))
  decision = decision_on(db, viewer, merge)
  Preview {
    block_count: db.count_blocks_with(viewer, merge.from),
    warnings: decision.new_clashes.map(it => warning_text(db, viewer, it)),
    decision,
  }
}

export mutation confirm(staff: Staff, edit db: State, edit tx: Tx, seen: Seen<Decision>) {
  spec shown = seen.value

  // Every block has the second fabric in place of the first, and nothing else of it changes.
  claim every id: Text {
    if succeeds {
      is_merged((old db).saved_block(id), db.saved_block(id), shown.merge)
    }
  }

  claim every id: Text {
    if succeeds { db.place_of(id) == (old db).place_of(id) }
  }

  // Both fabrics were as the coordinator saw them. The first goes, and the rest stay as they are.
  claim if succeeds { has_cloths(old db, shown) }
  claim every id: FabricId {
    if succeeds {
      db.saved_fabric(id) == if id == shown.merge.from { none } else { (old db).saved_fabric(id) }
    }
  }

  // No seam becomes a clash unless they were shown that it would.
  claim every it: QuiltClash {
    if succeeds and (old db).has_no_shared_place() and db.has_clash(it.quilt_id, it.clash) {
      shown.new_clashes.has(it)
        or (old db).has_clash(it.quilt_id, it.clash)
        or (old db).has_clash(it.quilt_id, Clash { ..it.clash, fabric: shown.merge.from })
    }
  }

  // Nor does a seam that was a clash lose its mark.
  claim every it: QuiltClash {
    if succeeds and (old db).has_clash(it.quilt_id, it.clash) {
      db.has_clash(it.quilt_id, it.clash)
        or db.has_clash(it.quilt_id, Clash { ..it.clash, fabric: shown.merge.into })
    }
  }

  // A quilt gets one note if an edge in it changes, and otherwise none.
  claim every id: Text {
    added = if has_edge_in(old db, id, shown.merge.from) { 1 } else { 0 }
    if succeeds { db.note_count(id) == (old db).note_count(id) + added }
  }

  // Requests to trade stay.
  claim every id: Text {
    every spot: Spot {
      if succeeds { db.request_at(id, spot) == (old db).request_at(id, spot) }
    }
  }

  (viewer, merge) = (viewer_of(User.of_staff(staff)), seen.value.merge)
  decision = decision_on(db, viewer, merge)
  check_as_shown(decision, seen.value)
  leave_notes(edit db, edit tx, viewer, decision)
  change_blocks(edit db, viewer, merge)
  if db.count_blocks_with(viewer, merge.from) > 0 { panic("every block has been changed") }
  db.remove_fabric(merge.from)
  prove every it: QuiltClash {
    if db.has_clash(it.quilt_id, it.clash) {
      is_new(old db, merge, it)
        or (old db).has_clash(it.quilt_id, it.clash)
        or (old db).has_clash(it.quilt_id, Clash { ..it.clash, fabric: merge.from })
    }
  } by {
    a_clash_is_new_or_was_there(old db, db, merge, it)
  }
}

// ## Refusals

// Fails if the merge can't be made.
fn decision_on(db: State, viewer: Viewer, merge: Merge) -> Decision {
  claim if succeeds { result.merge == merge and is_true_to(db, result) }

  if merge.from == merge.into {
    fail calls.invalid("A fabric can't be merged into itself. Choose another.")
  }

  from = db.cloth(viewer, merge.from)
    else fail calls.not_found("That fabric has been removed, so there's nothing left to merge.")
  into = db.cloth(viewer, merge.into)
    else fail calls.not_found("The fabric that you chose has been removed. Choose another.")
  check_none_finished(db, viewer, merge.from, from.name)
  new_clashes = new_clashes_of(db, viewer, merge)
  Decision { merge, from, into, new_clashes }
}

// A finished quilt's blocks stay as they are, even in their middles.
fn check_none_finished(db: State, viewer: Viewer, fabric: FabricId, name: Str) {
  held = db.blocks_with(viewer, fabric).filter(id => db.is_in_finished_quilt(id))
  if held.is_empty() { return }
  names = quilts_of(db, viewer, held).map(id => db.quilt(viewer, id).plan.name).join(" and ")
  fail calls.invalid(
    "A finished quilt's blocks can't change. To merge {name}, reopen {names} first."
  )
}

// A clash that they were shown may have gone since, which does no harm.
fn check_as_shown(now: Decision, shown: Decision) {
  if now.from != shown.from { fail look_again("{shown.from.name} has been changed") }
  if now.into != shown.into { fail look_again("{shown.into.name} has been changed") }
  known = Set.of(shown.new_clashes)
  if not now.new_clashes.all(it => known.has(it)) {
    fail look_again("There would now be a clash that you weren't shown")
  }
}

// The code is a Seen's own, so the page knows that they've been told, and lets the next press by.
fn look_again(reason: Str) -> calls.CallError {
  calls.invalid("{reason}, so nothing was merged. Have another look.")
    .with_code("changed_elsewhere")
}
