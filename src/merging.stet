// How a coordinator merges one fabric into another, when a cloth has been listed twice.
part meanings/merging

import calls { Seen }
import server/backend { Staff, Tx, User }
import ../share/block { Block, Design, Edges, Piece }
import ../share/cloth { Cloth, FabricId }
import ../share/layout { Clash, Layout, Spot }
import ./blocks { QuiltClash, warning_text }
import ./state { Note, NoteText, SavedBlock, State, Viewer, viewer_of }

// The fabric `from` goes, and `into` takes its place.
pub data Merge { from: FabricId, into: FabricId }

// All that a coordinator's yes depends on.
pub data Decision { merge: Merge, from: Cloth, into: Cloth, new_clashes: List<QuiltClash> }

// There's one warning for each new clash.
pub data Preview { decision: Decision, block_count: Int, warnings: List<Text> }

export query preview(staff: Staff, db: State, merge: Merge) -> Preview {
  claim if succeeds {
    result.decision.merge == merge and is_true_to(db, result.decision)
  }

  viewer = viewer_of(User.of_staff(staff))
  decision = decision_on(db, viewer, merge)
  Preview {
    block_count: db.count_blocks_with(viewer, merge.from),
    warnings: decision.new_clashes.map(it => warning_text(db, viewer, it)),
    decision,
  }
}

export mutation confirm(staff: Staff, edit db: State, edit tx: Tx, seen: Seen<Decision>) {
  spec shown = seen.value

  // Every block has the second fabric in place of the first, and nothing else of it changes.
  claim every id: Text {
    if succeeds {
      is_merged((old db).saved_block(id), db.saved_block(id), shown.merge)
    }
  }

  claim every id: Text {
    if succeeds { db.place_of(id) == (old db).place_of(id) }
  }

  // Both fabrics were as the coordinator saw them. The first goes, and the rest stay as they are.
  claim if succeeds { has_cloths(old db, shown) }
  claim every id: FabricId {
    if succeeds {
      db.saved_fabric(id) == if id == shown.merge.from { none } else { (old db).saved_fabric(id) }
    }
  }

  // No seam becomes a clash unless they were shown that it would.
  claim every it: QuiltClash {
    if succeeds and (old db).has_no_shared_place() and db.has_clash(it.quilt_id, it.clash) {
      shown.new_clashes.has(it)
        or (old db).has_clash(it.quilt_id, it.clash)
        or (old db).has_clash(it.quilt_id, Clash { ..it.clash, fabric: shown.merge.from })
    }
  }

  // Nor does a seam that was a clash lose its mark.
  claim every it: QuiltClash {
    if succeeds and (old db).has_clash(it.quilt_id, it.clash) {
      db.has_clash(it.quilt_id, it.clash)
        or db.has_clash(it.quilt_id, Clash { ..it.clash, fabric: shown.merge.into })
    }
  }

  // A quilt gets one note if an edge in it changes, and otherwise none.
  claim every id: Text {
    added = if has_edge_in(old db, id, shown.merge.from) { 1 } else { 0 }
    if succeeds { db.note_count(id) == (old db).note_count(id) + added }
  }

  // Requests to trade stay.
  claim every id: Text {
    every spot: Spot {
      if succeeds { db.request_at(id, spot) == (old db).request_at(id, spot) }
    }
  }

  (viewer, merge) = (viewer_of(User.of_staff(staff)), seen.value.merge)
  decision = decision_on(db, viewer, merge)
  check_as_shown(decision, seen.value)
  leave_notes(edit db, edit tx, viewer, decision)
  change_blocks(edit db, viewer, merge)
  if db.count_blocks_with(viewer, merge.from) > 0 { panic("every block has been changed") }
  db.remove_fabric(merge.from)
  prove every it: QuiltClash {
    if db.has_clash(it.quilt_id, it.clash) {
      is_new(old db, merge, it)
        or (old db).has_clash(it.quilt_id, it.clash)
        or (old db).has_clash(it.quilt_id, Clash { ..it.clash, fabric: merge.from })
    }
  } by {
    a_clash_is_new_or_was_there(old db, db, merge, it)
  }
}

// ## Making it

fn leave_notes(edit db: State, edit tx: Tx, viewer: Viewer, decision: Decision) {
  claim db.has_new_notes_only_by(old db, tx.user_id)
  claim every id: Text {
    added = if has_edge_in(old db, id, decision.merge.from) { 1 } else { 0 }
    if succeeds { db.note_count(id) == (old db).note_count(id) + added }
  }

  quilt_ids = quilts_edged_with(db, viewer, decision.merge.from)
  for done, quilt_id in quilt_ids {
    invariant db.has_new_notes_only_by(old db, tx.user_id)
    invariant every id: Text {
      db.note_count(id) == (old db).note_count(id) + if quilt_ids[..done].has(id) { 1 } else { 0 }
    }

    prove not quilt_ids[..done].has(quilt_id)
    spec earlier = db
    note = Note { text: note_of_merge(decision, quilt_id), written: tx.now }
    db.add_note(quilt_id, tx.new_id(), tx.user_id, note)
    prove db.note_count(quilt_id) == earlier.note_count(quilt_id) + 1
    prove every id: Text {
      id == quilt_id or db.note_count(id) == earlier.note_count(id)
    }
  }
}

fn change_blocks(edit db: State, viewer: Viewer, merge: Merge) {
  claim every id: Text {
    if succeeds {
      is_merged((old db).saved_block(id), db.saved_block(id), merge)
        and (db.saved_block(id) == (old db).saved_block(id) or is_sound(db, id))
    }
  }

  block_ids = db.blocks_with(viewer, merge.from)
  for done, block_id in block_ids {
    invariant every id: Text {
      (was, now) = ((old db).saved_block(id), db.saved_block(id))
      if block_ids[..done].has(id) {
        is_merged(was, now, merge) and is_sound(db, id)
      } else {
        now == was
      }
    }

    saved = db.block(viewer, block_id)
    design = merge.design(saved.design)

    // Invariants keep both of these true, but the rules' proofs start from any rows at all.
    if not db.has_fabrics_of(design) { panic("a block's fabrics are all listed") }
    if db.placement(viewer, block_id) is some(place) and not design.may_take(place.turn) {
      panic("an upright block lies as it was made")
    }

    db.put_block(block_id, SavedBlock { ..saved, design })
  }
}

// A clash that they were shown may have gone since, which does no harm.
fn check_as_shown(now: Decision, shown: Decision) {
  if now.from != shown.from { fail look_again("{shown.from.name} has been changed") }
  if now.into != shown.into { fail look_again("{shown.into.name} has been changed") }
  known = Set.of(shown.new_clashes)
  if not now.new_clashes.all(it => known.has(it)) {
    fail look_again("There would now be a clash that you weren't shown")
  }
}

// The code is a Seen's own, so the page knows that they've been told, and lets the next press by.
fn look_again(reason: Str) -> calls.CallError {
  calls.invalid("{reason}, so nothing was merged. Have another look.")
    .with_code("changed_elsewhere")
}

fn note_of_merge(decision: Decision, quilt_id: Str) -> NoteText {
  (from, into) = (decision.from.name, decision.into.name)
  count = decision.new_clashes.count(it => it.quilt_id == quilt_id)
  clashes: Text = if count == 0 {
    "no new clashes"
  } else {
    count.with_noun("new clash", "new clashes")
  }

  NoteText.of("I merged {from} into {into}. This quilt has {clashes}.")
    else panic("each name is short")
}

// ## What it would do

// Fails if the merge can't be made.
fn decision_on(db: State, viewer: Viewer, merge: Merge) -> Decision {
  claim if succeeds { result.merge == merge and is_true_to(db, result) }

  if merge.from == merge.into {
    fail calls.invalid("A fabric can't be merged into itself. Choose another.")
  }

  from = db.cloth(viewer, merge.from)
    else fail calls.not_found("That fabric has been removed, so there's nothing left to merge.")
  into = db.cloth(viewer, merge.into)
    else fail calls.not_found("The fabric that you chose has been removed. Choose another.")
  check_none_finished(db, viewer, merge.from, from.name)
  new_clashes = new_clashes_of(db, viewer, merge)
  Decision { merge, from, into, new_clashes }
}

// A finished quilt's blocks stay as they are, even in their middles.
fn check_none_finished(db: State, viewer: Viewer, fabric: FabricId, name: Str) {
  held = db.blocks_with(viewer, fabric).filter(id => db.is_in_finished_quilt(id))
  if held.is_empty() { return }
  names = quilts_of(db, viewer, held).map(id => db.quilt(viewer, id).plan.name).join(" and ")
  fail calls.invalid(
    "A finished quilt's blocks can't change. To merge {name}, reopen {names} first."
  )
}

// The ids of the quilts that have this fabric on an edge of some block.
fn quilts_edged_with(db: State, viewer: Viewer, fabric: FabricId) -> List<Text> {
  claim every id: Text {
    if succeeds { result.has(id) == has_edge_in(db, id, fabric) }
  }

  claim if succeeds { result.all_distinct(id => id) }

  edged = db.blocks_with(viewer, fabric).filter(id => db.block(viewer, id).design.edges.has(fabric))
  prove every id: Text {
    edged.has(id) == (db.design_of(id) is some(it) and it.edges.has(fabric))
  }

  quilts_of(db, viewer, edged)
}

// The ids of the quilts that these blocks are in, each once, with the oldest first.
fn quilts_of(db: State, viewer: Viewer, block_ids: [Text]) -> List<Text> {
  claim every quilt_id: Text {
    result.has(quilt_id) == (any id in block_ids { db.place_of(id)?.quilt_id == quilt_id })
  }

  claim result.all_distinct(id => id)

  var ids = List<Text>()
  for done, block_id in block_ids {
    invariant every quilt_id: Text {
      ids.has(quilt_id) == (any id in block_ids[..done] { db.place_of(id)?.quilt_id == quilt_id })
    }

    if db.placement(viewer, block_id) is some(place) and not ids.has(place.quilt_id) {
      ids.push(place.quilt_id)
    }
  }

  ids.sorted()
}

fn new_clashes_of(db: State, viewer: Viewer, merge: Merge) -> List<QuiltClash> {
  require merge.from != merge.into
  claim every it: QuiltClash {
    if succeeds and db.has_no_shared_place() { result.has(it) == is_new(db, merge, it) }
  }

  quilt_ids = quilts_edged_with(db, viewer, merge.from)
  var found = List<QuiltClash>()
  for done, quilt_id in quilt_ids {
    invariant every it: QuiltClash {
      if db.has_no_shared_place() {
        found.has(it) == (quilt_ids[..done].has(it.quilt_id) and is_new(db, merge, it))
      }
    }

    found.extend(new_clashes_on(db, viewer, merge, quilt_id))
  }

  found
}

fn new_clashes_on(db: State, viewer: Viewer, merge: Merge, quilt_id: Str) -> List<QuiltClash> {
  require merge.from != merge.into
  claim every it: QuiltClash {
    if succeeds and db.has_no_shared_place() {
      result.has(it) == (it.quilt_id == quilt_id and is_new(db, merge, it))
    }
  }

  new_clashes_in(db.layout(viewer, quilt_id), merge).map(clash => QuiltClash { quilt_id, clash })
}

// A seam that's already a clash isn't new, even if the merge changes its fabric.
fn new_clashes_in(layout: Layout, merge: Merge) -> List<Clash> {
  claim every clash: Clash {
    if merge.from != merge.into {
      result.has(clash)
        == (layout.pieces.get(clash.first) is some(first)
          and layout.pieces.get(clash.second) is some(second)
          and joins_both(merge, clash, first.edges(), second.edges()))
    }
  }

  (earlier, after) = (layout.clashes(), merge.layout(layout))
  prove every spot: Spot {
    after.pieces.get(spot).map(it => it.edges())
      == layout.pieces.get(spot).map(it => merge.edges(it.edges()))
  }

  after.clashes()
    .filter(
      clash => not earlier.has(clash) and not earlier.has(Clash { ..clash, fabric: merge.from })
    )
    .sorted_by(it => it.position())
}

// What a fabric, a design or a layout is once the merge has been made.
fn Merge.fabric(self, id: FabricId) -> FabricId {
  if id == @from { @into } else { id }
}

fn Merge.edges(self, edges: Edges) -> Edges {
  Edges { top, right, bottom, left } = edges
  Edges { top: @fabric(top), right: @fabric(right), bottom: @fabric(bottom), left: @fabric(left) }
}

fn Merge.design(self, design: Design) -> Design {
  Design { ..design, edges: @edges(design.edges), center: @fabric(design.center) }
}

fn Merge.layout(self, layout: Layout) -> Layout {
  claim every spot: Spot {
    result.pieces.get(spot) == layout.pieces.get(spot).map(it => @piece(it))
  }

  var merged = Layout { grid: layout.grid }
  for spot, piece in layout.pieces {
    invariant every it: Spot {
      merged.pieces.get(it)
        == if _rest.has(it) { none } else { layout.pieces.get(it).map(was => @piece(was)) }
    }

    merged.pieces[spot] = @piece(piece)
  }

  merged
}

fn Merge.piece(self, piece: Piece) -> Piece {
  Piece { ..piece, block: Block { ..piece.block, design: @design(piece.block.design) } }
}
