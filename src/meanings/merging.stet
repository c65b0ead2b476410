// What the claims about merging mean.
part of merging

import ../../share/block { Design, Edges, Side }

spec fn is_merged(before: SavedBlock?, after: SavedBlock?, merge: Merge) -> Bool {
  (some(was), some(now)) = (before, after) else return before == after
  now.maker_id == was.maker_id
    and now.design == Design { ..was.design, edges: now.design.edges, center: now.design.center }
    and follows(was.design.center, now.design.center, merge)
    and (every side: Side {
      follows(was.design.edges.on(side), now.design.edges.on(side), merge)
    })
}

// The invariants on a block: its fabrics are all listed, and it's upright if it must be.
spec fn is_sound(db: State, block_id: Str) -> Bool {
  db.design_of(block_id) is some(design)
    and (every id: FabricId {
      not design.is_made_with(id) or db.saved_fabric(id) is not none
    })
    and (if db.place_of(block_id) is some(place) { design.may_take(place.turn) })
}

spec fn follows(was: FabricId, now: FabricId, merge: Merge) -> Bool {
  if was == merge.from { now == merge.into } else { now == was }
}

spec fn has_cloths(db: State, decision: Decision) -> Bool {
  decision.merge.from != decision.merge.into
    and db.saved_fabric(decision.merge.from)?.cloth == decision.from
    and db.saved_fabric(decision.merge.into)?.cloth == decision.into
}

spec fn has_edge_in(db: State, quilt_id: Str, fabric: FabricId) -> Bool {
  any id: Text {
    db.place_of(id)?.quilt_id == quilt_id and db.design_of(id) is some(it) and it.edges.has(fabric)
  }
}

// The new clashes are just the seams that have one of the two fabrics on each side.
spec fn is_true_to(db: State, decision: Decision) -> Bool {
  has_cloths(db, decision)
    and (every it: QuiltClash {
      if db.has_no_shared_place() {
        decision.new_clashes.has(it) == is_new(db, decision.merge, it)
      }
    })
}

spec fn is_new(db: State, merge: Merge, it: QuiltClash) -> Bool {
  any a: Text {
    any b: Text {
      db.edges_at(it.quilt_id, it.clash.first, a, db.design_of(a)) is some(first)
        and db.edges_at(it.quilt_id, it.clash.second, b, db.design_of(b)) is some(second)
        and joins_both(merge, it.clash, first, second)
    }
  }
}

// Whether these edges, as they lie, have one of the two fabrics on each side of the clash's seam.
spec fn joins_both(merge: Merge, clash: Clash, first: Edges, second: Edges) -> Bool {
  (a, b) = (clash.first, clash.second)
  is_beside = a.row == b.row and a.column + 1 == b.column
  is_below = a.column == b.column and a.row + 1 == b.row
  (near, far) = if is_beside { (first.right, second.left) } else { (first.bottom, second.top) }
  (is_beside or is_below)
    and clash.fabric == merge.into
    and ((near == merge.from and far == merge.into) or (near == merge.into and far == merge.from))
}

// ## A lemma for `confirm`

proof fn a_clash_is_new_or_was_there(before: State, after: State, merge: Merge, it: QuiltClash) {
  require every id: Text {
    is_merged(before.saved_block(id), after.saved_block(id), merge)
  }

  require every id: Text { after.place_of(id) == before.place_of(id) }
  claim if after.has_clash(it.quilt_id, it.clash) {
    is_new(before, merge, it)
      or before.has_clash(it.quilt_id, it.clash)
      or before.has_clash(it.quilt_id, Clash { ..it.clash, fabric: merge.from })
  }

  prove every id: Text {
    after.design_of(id) == before.design_of(id).map(design => merge.design(design))
  }

  prove every id: Text {
    every spot: Spot {
      after.edges_at(it.quilt_id, spot, id, after.design_of(id))
        == before.edges_at(it.quilt_id, spot, id, before.design_of(id))
          .map(edges => merge.edges(edges))
    }
  }
}
