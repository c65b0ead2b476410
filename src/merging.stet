// How a coordinator merges one fabric into another, when a cloth has been listed twice.
import calls { Seen }
import server/backend { Staff, Tx, User }
import ../share/block { Design, Edges, Side }
import ../share/cloth { Cloth, FabricId }
import ../share/layout { Clash, Layout }
import ./blocks { QuiltClash, warning_text }
import ./state { Note, NoteText, SavedBlock, State, Viewer, viewer_of }

// The fabric `from` goes, and `into` takes its place.
pub data Merge { from: FabricId, into: FabricId }

// All that a coordinator's yes depends on.
pub data Decision { merge: Merge, from: Cloth, into: Cloth, new_clashes: List<QuiltClash> }

// There's one warning for each new clash.
pub data Preview { decision: Decision, block_count: Int, warnings: List<Text> }

export query preview(staff: Staff, db: State, merge: Merge) -> Preview {
  viewer = viewer_of(User.of_staff(staff))
  decision = decision_on(db, viewer, merge)
  Preview {
    block_count: db.count_blocks_with(viewer, merge.from),
    warnings: decision.new_clashes.map(it => warning_text(db, viewer, it)),
    decision,
  }
}

export mutation confirm(staff: Staff, edit db: State, edit tx: Tx, seen: Seen<Decision>) {
  (viewer, merge) = (viewer_of(User.of_staff(staff)), seen.value.merge)
  decision = decision_on(db, viewer, merge)
  check_as_shown(decision, seen.value)
  for quilt_id in quilts_edged_with(db, viewer, merge.from) {
    text = note_of_merge(decision, quilt_id)
    db.add_note(quilt_id, tx.new_id(), viewer.id, Note { text, written: tx.now })
  }

  for id in db.blocks_with(viewer, merge.from) {
    saved = db.block(viewer, id)
    db.put_block(id, SavedBlock { ..saved, design: merge.design(saved.design) })
  }

  db.remove_fabric(merge.from)
}

// A clash that they were shown may have gone since, which does no harm.
fn check_as_shown(now: Decision, shown: Decision) {
  for (cloth, was) in [(now.from, shown.from), (now.into, shown.into)] {
    if cloth != was { fail look_again("{was.name} has been changed") }
  }

  known = Set.of(shown.new_clashes)
  if not now.new_clashes.all(it => known.has(it)) {
    fail look_again("There would now be a clash that you weren't shown")
  }
}

// The code is a Seen's own, so the page knows that they've been told, and lets the next press by.
fn look_again(reason: Str) -> calls.CallError {
  calls.invalid("{reason}, so nothing was merged. Have another look.").with_code("changed_elsewhere")
}

fn note_of_merge(decision: Decision, quilt_id: Str) -> NoteText {
  (from, into) = (decision.from.name, decision.into.name)
  count = decision.new_clashes.count(it => it.quilt_id == quilt_id)
  clashes: Text = if count == 0 {
    "no new clashes"
  } else {
    count.with_noun("new clash", "new clashes")
  }

  NoteText.of("I merged {from} into {into}. This quilt has {clashes}.")
    else panic("each name is short")
}

// Fails if the merge can't be made.
fn decision_on(db: State, viewer: Viewer, merge: Merge) -> Decision {
  if merge.from == merge.into {
    fail calls.invalid("A fabric can't be merged into itself. Choose another.")
  }

  from = db.cloth(viewer, merge.from)
    else fail calls.not_found("That fabric has been removed, so there's nothing left to merge.")
  into = db.cloth(viewer, merge.into)
    else fail calls.not_found("The fabric that you chose has been removed. Choose another.")
  check_none_finished(db, viewer, merge.from, from.name)
  new_clashes = quilts_edged_with(db, viewer, merge.from).flat_map(quilt_id => {
    new_clashes_in(db.layout(viewer, quilt_id), merge).map(clash => QuiltClash { quilt_id, clash })
  })

  Decision { merge, from, into, new_clashes }
}

// A finished quilt's blocks stay as they are, even in their middles.
fn check_none_finished(db: State, viewer: Viewer, fabric: FabricId, name: Str) {
  held = db.blocks_with(viewer, fabric).filter(id => db.is_in_finished_quilt(id))
  if held.is_empty() { return }
  names = quilts_of(db, viewer, held).map(id => db.quilt(viewer, id).plan.name).join(" and ")
  fail calls.invalid(
    "A finished quilt's blocks can't change. To merge {name}, reopen {names} first."
  )
}

// The ids of the quilts that have this fabric on an edge of some block.
fn quilts_edged_with(db: State, viewer: Viewer, fabric: FabricId) -> List<Text> {
  edged = db.blocks_with(viewer, fabric)
    .filter(id => Side.all.any(side => db.block(viewer, id).design.edges.on(side) == fabric))
  quilts_of(db, viewer, edged)
}

// The ids of the quilts that these blocks are in, each once, with the oldest first.
fn quilts_of(db: State, viewer: Viewer, block_ids: [Text]) -> List<Text> {
  ids = Set.of(block_ids.filter_map(id => db.placement(viewer, id)?.quilt_id))
  db.all_quilts(viewer).keys().filter(id => ids.has(id))
}

// A seam that's already a clash isn't new, even if the merge changes its fabric.
fn new_clashes_in(layout: Layout, merge: Merge) -> List<Clash> {
  var after = copy layout
  for spot, piece in layout.pieces {
    var merged = copy piece
    merged.block.design = merge.design(piece.block.design)
    after.pieces[spot] = merged
  }

  earlier = layout.clashes().map(it => Clash { ..it, fabric: merge.fabric(it.fabric) })
  after.clashes()
    .filter(clash => not earlier.has(clash))
    .sorted_by(it => (it.first.row, it.first.column, it.second.row))
}

// What a fabric or a design is once the merge has been made.
fn Merge.fabric(self, id: FabricId) -> FabricId {
  if id == @from { @into } else { id }
}

fn Merge.design(self, design: Design) -> Design {
  Edges { top, right, bottom, left } = design.edges
  edges = Edges {
    top: @fabric(top),
    right: @fabric(right),
    bottom: @fabric(bottom),
    left: @fabric(left),
  }

  Design { ..design, edges, center: @fabric(design.center) }
}
