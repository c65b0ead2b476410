// What a merge does across the whole circle: the clashes that it brings to light, the notes that it
// leaves and the blocks that it changes.
part of merging

import ../share/layout { Layout }
import ./state { Note, NoteText, SavedBlock }

// ## Finding the new clashes

fn new_clashes_of(db: State, viewer: Viewer, merge: Merge) -> List<QuiltClash> {
  require merge.from != merge.into
  claim every it: QuiltClash {
    if succeeds and db.has_no_shared_place() { result.has(it) == is_new(db, merge, it) }
  }

  quilt_ids = quilts_edged_with(db, viewer, merge.from)
  var found = List<QuiltClash>()
  for done, quilt_id in quilt_ids {
    invariant every it: QuiltClash {
      if db.has_no_shared_place() {
        found.has(it) == (quilt_ids[..done].has(it.quilt_id) and is_new(db, merge, it))
      }
    }

    found.extend(new_clashes_on(db, viewer, merge, quilt_id))
  }

  found
}

fn new_clashes_on(db: State, viewer: Viewer, merge: Merge, quilt_id: Str) -> List<QuiltClash> {
  require merge.from != merge.into
  claim every it: QuiltClash {
    if succeeds and db.has_no_shared_place() {
      result.has(it) == (it.quilt_id == quilt_id and is_new(db, merge, it))
    }
  }

  new_clashes_in(db.layout(viewer, quilt_id), merge).map(clash => QuiltClash { quilt_id, clash })
}

// A seam that's already a clash isn't new, even if the merge changes its fabric.
fn new_clashes_in(layout: Layout, merge: Merge) -> List<Clash> {
  claim every clash: Clash {
    if merge.from != merge.into {
      result.has(clash)
        == (layout.pieces.get(clash.first) is some(first)
          and layout.pieces.get(clash.second) is some(second)
          and joins_both(merge, clash, first.edges(), second.edges()))
    }
  }

  (earlier, after) = (layout.clashes(), merge.layout(layout))
  prove every spot: Spot {
    after.pieces.get(spot).map(it => it.edges())
      == layout.pieces.get(spot).map(it => merge.edges(it.edges()))
  }

  after.clashes()
    .filter(
      clash => not earlier.has(clash) and not earlier.has(Clash { ..clash, fabric: merge.from })
    )
    .sorted_by(it => it.position())
}

// The ids of the quilts that have this fabric on an edge of some block.
fn quilts_edged_with(db: State, viewer: Viewer, fabric: FabricId) -> List<Text> {
  claim every id: Text {
    if succeeds { result.has(id) == has_edge_in(db, id, fabric) }
  }

  claim if succeeds { result.all_distinct(id => id) }

  edged = db.blocks_with(viewer, fabric).filter(id => db.block(viewer, id).design.edges.has(fabric))
  prove every id: Text {
    edged.has(id) == (db.design_of(id) is some(it) and it.edges.has(fabric))
  }

  quilts_of(db, viewer, edged)
}

// The ids of the quilts that these blocks are in, each once, with the oldest first.
fn quilts_of(db: State, viewer: Viewer, block_ids: [Text]) -> List<Text> {
  claim every quilt_id: Text {
    result.has(quilt_id) == (any id in block_ids { db.place_of(id)?.quilt_id == quilt_id })
  }

  claim result.all_distinct(id => id)

  var ids = List<Text>()
  for done, block_id in block_ids {
    invariant every quilt_id: Text {
      ids.has(quilt_id) == (any id in block_ids[..done] { db.place_of(id)?.quilt_id == quilt_id })
    }

    if db.placement(viewer, block_id) is some(place) and not ids.has(place.quilt_id) {
      ids.push(place.quilt_id)
    }
  }

  ids.sorted()
}

// ## Saving it

fn change_blocks(edit db: State, viewer: Viewer, merge: Merge) {
  claim every id: Text {
    if succeeds {
      is_merged((old db).saved_block(id), db.saved_block(id), merge)
        and (db.saved_block(id) == (old db).saved_block(id) or is_sound(db, id))
    }
  }

  block_ids = db.blocks_with(viewer, merge.from)
  for done, block_id in block_ids {
    invariant every id: Text {
      (was, now) = ((old db).saved_block(id), db.saved_block(id))
      if block_ids[..done].has(id) {
        is_merged(was, now, merge) and is_sound(db, id)
      } else {
        now == was
      }
    }

    saved = db.block(viewer, block_id)
    design = merge.design(saved.design)

    // Invariants keep both of these true, but the rules' proofs start from any rows at all.
    if not db.has_fabrics_of(design) { panic("a block's fabrics are all listed") }
    if db.placement(viewer, block_id) is some(place) and not design.may_take(place.turn) {
      panic("an upright block lies as it was made")
    }

    db.put_block(block_id, SavedBlock { ..saved, design })
  }
}

fn leave_notes(edit db: State, edit tx: Tx, viewer: Viewer, decision: Decision) {
  claim db.has_new_notes_only_by(old db, tx.user_id)
  claim every id: Text {
    added = if has_edge_in(old db, id, decision.merge.from) { 1 } else { 0 }
    if succeeds { db.note_count(id) == (old db).note_count(id) + added }
  }

  quilt_ids = quilts_edged_with(db, viewer, decision.merge.from)
  for done, quilt_id in quilt_ids {
    invariant db.has_new_notes_only_by(old db, tx.user_id)
    invariant every id: Text {
      db.note_count(id) == (old db).note_count(id) + if quilt_ids[..done].has(id) { 1 } else { 0 }
    }

    prove not quilt_ids[..done].has(quilt_id)
    spec earlier = db
    note = Note { text: note_of_merge(decision, quilt_id), written: tx.now }
    db.add_note(quilt_id, tx.new_id(), tx.user_id, note)
    prove db.note_count(quilt_id) == earlier.note_count(quilt_id) + 1
    prove every id: Text {
      id == quilt_id or db.note_count(id) == earlier.note_count(id)
    }
  }
}

fn note_of_merge(decision: Decision, quilt_id: Str) -> NoteText {
  (from, into) = (decision.from.name, decision.into.name)
  count = decision.new_clashes.count(it => it.quilt_id == quilt_id)
  clashes: Text = if count == 0 {
    "no new clashes"
  } else {
    count.with_noun("new clash", "new clashes")
  }

  NoteText.of("I merged {from} into {into}. This quilt has {clashes}.")
    else panic("each name is short")
}
