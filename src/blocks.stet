// The blocks that members have made.
import calls { Edit, Seen }
import server/backend { Tx, User }
import ../share/block { Block, Design, Piece }
import ../share/layout { Clash, Spot, seam_name, spot_name }
import ../share/steps { added_clashes }
import ./state { Note, NoteText, Placement, SavedBlock, State, Viewer, viewer_of }

// `whereabouts` is none for a block that's in the basket.
pub data ListedBlock { block: Block, whereabouts: Text?, is_mine: Bool, may_change: Bool }

// The newest come first.
export query list(user: User, db: State) -> List<ListedBlock> {
  viewer = viewer_of(user)
  db.all_blocks(viewer).map((id, saved) => listed(db, viewer, id, saved)).reversed()
}

export query to_edit(user: User, db: State, id: Text) -> ListedBlock {
  viewer = viewer_of(user)
  listed(db, viewer, id, db.block_to_change(viewer, id))
}

fn listed(db: State, viewer: Viewer, id: Str, saved: SavedBlock) -> ListedBlock {
  ListedBlock {
    block: db.shown_block(viewer, id, saved),
    whereabouts: db.whereabouts(viewer, id),
    is_mine: saved.maker_id == viewer.id,
    may_change: viewer.may_change(saved.maker_id) and not db.is_in_finished_quilt(id),
  }
}

export mutation add(user: User, edit db: State, edit tx: Tx, design: Design) -> Text {
  viewer = viewer_of(user)
  check_fabrics(db, design)
  id = tx.new_id()
  db.add_block(id, SavedBlock { maker_id: viewer.id, design })
  id
}

// A block may be moved to another quilt while its maker decides, so a seam alone wouldn't do.
pub data QuiltClash { quilt_id: Text, clash: Clash }

pub data Warning { about: QuiltClash, text: Text }

// One for each clash that correcting the block to this design would add.
export query warnings(user: User, db: State, id: Text, design: Design) -> List<Warning> {
  viewer = viewer_of(user)
  _ = db.block_to_change(viewer, id)
  clashes_added_by(db, viewer, id, design)
    .map(about => Warning { about, text: warning_text(db, viewer, about) })
}

pub fn warning_text(db: State, viewer: Viewer, about: QuiltClash) -> Text {
  fabric = db.fabric_name(viewer, about.clash.fabric)
  quilt = db.quilt(viewer, about.quilt_id).plan.name
  "{fabric} would meet itself in {quilt}, {seam_name(about.clash)}."
}

fn clashes_added_by(db: State, viewer: Viewer, id: Str, design: Design) -> List<QuiltClash> {
  claim every it: QuiltClash {
    if succeeds
        and db.has_no_shared_place()
        and db.would_have_clash(it.quilt_id, it.clash, id, design) {
      result.has(it) or db.has_clash(it.quilt_id, it.clash)
    }
  }

  Placement { quilt_id, spot, turn, .. } = db.placement(viewer, id) else return []
  before = db.layout(viewer, quilt_id)
  block = Block { ..db.shown_block(viewer, id, db.block(viewer, id)), design }
  after = before.with_piece(spot, Piece { block, turn })
  added_clashes(before, after).map(clash => QuiltClash { quilt_id, clash })
}

// A placed block can be corrected too, since the record has to match the cloth. `accepted` has the
// clashes that the member was warned of. If it would add any other, nothing is saved.
export mutation update(
  user: User,
  edit db: State,
  edit tx: Tx,
  id: Text,
  accepted: List<QuiltClash>,
  change: Edit<Design>,
) -> Design {
  // No quilt gains a clash that the call doesn't name.
  claim every it: QuiltClash {
    if succeeds and (old db).has_no_shared_place() and db.has_clash(it.quilt_id, it.clash) {
      accepted.has(it) or (old db).has_clash(it.quilt_id, it.clash)
    }
  }

  viewer = viewer_of(user)
  saved = db.block_to_change(viewer, id)
  design = change.over(saved.design)
  check_fabrics(db, design)
  if db.placement(viewer, id) is some(placement) and not design.may_take(placement.turn) {
    fail calls.invalid(
      "It's {placement.turn.label} in row {placement.spot.row}. Ask whoever arranges that row to turn it back first."
    )
  }

  added = clashes_added_by(db, viewer, id, design)
  if not added.all(clash => accepted.has(clash)) {
    fail calls.invalid("That would make a fabric meet itself.").with_code("new_clash")
  }

  if design.edges != saved.design.edges and db.place_outside_own_rows(viewer, id) is some(place) {
    text = note_of_correction(db, viewer, design.name, place.spot, added)
    db.add_note(place.quilt_id, tx.new_id(), viewer.id, Note { text, written: tx.now })
  }

  db.put_block(id, SavedBlock { ..saved, design })
  design
}

fn note_of_correction(
  db: State,
  viewer: Viewer,
  name: Str,
  spot: Spot,
  added: [QuiltClash],
) -> NoteText {
  var text: Text = "I corrected the edges of {name}, in {spot_name(spot)}."
  for it in added {
    text.add(" {db.fabric_name(viewer, it.clash.fabric)} now meets itself {seam_name(it.clash)}.")
  }

  NoteText.of(text) else panic("a block has four seams, and each name is short")
}

export mutation remove(user: User, edit db: State, id: Text, seen: Seen<Design>) {
  viewer = viewer_of(user)
  saved = db.block_to_change(viewer, id)
  seen.check_unchanged(saved.design)
  if db.whereabouts(viewer, id) is some(place) {
    fail calls.invalid("It's in {place}. Ask whoever arranges that row to take it out first.")
  }

  db.remove_block(id)
  db.end_requests_for(id)
}

fn check_fabrics(db: State, design: Design) {
  if not db.has_fabrics_of(design) {
    fail calls.invalid("One of those fabrics has just been removed. Choose another.")
  }
}
