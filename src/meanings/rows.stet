// What the claims mean by what's saved. These are the words that several calls' claims share, and
// the other files here have each feature's own. None of them runs. Some look like code that does,
// and are kept apart from it so that one slip can't change both.
part of state

import ../../share/block { Edges }
import ../../share/layout { meeting }

// ## Rows
// Other modules' claims can't read the tables, so they go by these.

pub spec fn State.design_of(self, block_id: Str) -> Design? { @blocks.row(block_id)?.design }
pub spec fn State.place_of(self, block_id: Str) -> Placement? { @placements.row(block_id) }
pub spec fn State.saved_block(self, id: Str) -> SavedBlock? { @blocks.row(id) }
pub spec fn State.saved_fabric(self, id: FabricId) -> Fabric? { @fabrics.row(id) }
pub spec fn State.saved_quilt(self, id: Str) -> SavedQuilt? { @quilts.row(id) }
pub spec fn State.saved_name(self, id: Str) -> UserName? { @names.row(id) }
pub spec fn State.note_count(self, quilt_id: Str) -> Int { @notes.count_in(:under(quilt_id)) }

pub spec fn State.request_at(self, quilt_id: Str, spot: Spot) -> SavedRequest? {
  @requests.row(key_of(quilt_id, spot))
}

// A block that has no place is only in the basket if it's still recorded.
pub spec fn State.has_same_blocks(self, other: State) -> Bool {
  every id: Text { @blocks.row(id) == other.blocks.row(id) }
}

// Whether each note that isn't as it was `before` is this author's.
pub spec fn State.has_new_notes_only_by(self, before: State, author_id: Str) -> Bool {
  every key: (Text, Text) {
    identical(@notes.row(key), before.notes.row(key)) or @notes.row(key)?.owner == author_id
  }
}

spec fn State.relies_on(self, block_id: Str, fabric_id: FabricId) -> Bool {
  @blocks.row(block_id) is some(block)
    and block.design.is_made_with(fabric_id)
    and @fabrics.row(fabric_id) is some(fabric)
    and (block.maker_id != fabric.added_by or @is_in_finished_quilt(block_id))
}

// There's a request under this key, which is this quilt's and no longer stands.
spec fn State.has_lapsed(self, quilt_id: Str, key: PlaceKey) -> Bool {
  key.0 == quilt_id and @requests.row(key) is some(saved) and not @stands(quilt_id, saved)
}

// ## Where blocks are

pub spec fn State.is_at(self, block_id: Str, quilt_id: Str, spot: Spot, turn: Turn) -> Bool {
  @place_of(block_id) is some(it)
    and it.quilt_id == quilt_id
    and it.spot == spot
    and it.turn == turn
}

// Whether this block is saved at this place, with this turn and this design.
pub spec fn State.has_piece(self, quilt_id: Str, spot: Spot, piece: Piece) -> Bool {
  @is_at(piece.block.id, quilt_id, spot, piece.turn)
    and @design_of(piece.block.id) == piece.block.design
}

// The block either has a place in this quilt, or isn't in it at all.
spec fn State.is_held(self, quilt_id: Str, block_id: Str) -> Bool {
  if @placements.row(block_id) is some(placement) and placement.quilt_id == quilt_id {
    @has_place(quilt_id, placement.spot)
  }
}

// An invariant keeps this true, but a mutation's proof starts from any rows at all.
pub spec fn State.has_no_shared_place(self) -> Bool {
  every a: Text {
    every b: Text {
      if @placements.row(a) is some(first) and @placements.row(b) is some(second) {
        a == b or first.quilt_id != second.quilt_id or first.spot != second.spot
      }
    }
  }
}

// Whether `layout` has only what's saved in this quilt, and leaves none of its filled places empty.
pub spec fn State.is_shown_by(self, quilt_id: Str, layout: Layout) -> Bool {
  adds_nothing = every spot: Spot {
    if layout.pieces.get(spot) is some(piece) { @has_piece(quilt_id, spot, piece) }
  }

  misses_nothing = every id: Text {
    if @placements.row(id) is some(it) and it.quilt_id == quilt_id { layout.pieces.has(it.spot) }
  }

  adds_nothing and misses_nothing
}

// While no place holds two, each of a quilt's blocks is shown at its own place, and nowhere else.
pub proof fn a_placed_block_is_shown_once(db: State, layout: Layout, id: Text, place: Placement) {
  require db.placements.row(id) == place and db.count_at(place.quilt_id, place.spot) <= 1
  require db.is_shown_by(place.quilt_id, layout)
  claim every spot: Spot {
    (layout.pieces.get(spot)?.block.id == id) == (spot == place.spot)
  }
}

// ## Clashes

// Whether two blocks that are saved in this quilt make this clash.
pub spec fn State.has_clash(self, quilt_id: Str, clash: Clash) -> Bool {
  any a: Text {
    any b: Text {
      @meet_in(quilt_id, clash, a, @design_of(a), b, @design_of(b))
    }
  }
}

// Whether they would, if the block `id` had this design.
pub spec fn State.would_have_clash(
  self,
  quilt_id: Str,
  clash: Clash,
  id: Str,
  design: Design,
) -> Bool {
  any a: Text {
    any b: Text {
      first = if a == id { some(design) } else { @design_of(a) }
      second = if b == id { some(design) } else { @design_of(b) }
      @meet_in(quilt_id, clash, a, first, b, second)
    }
  }
}

spec fn State.meet_in(
  self,
  quilt_id: Str,
  clash: Clash,
  a: Str,
  first: Design?,
  b: Str,
  second: Design?,
) -> Bool {
  @edges_at(quilt_id, clash.first, a, first) is some(x)
    and @edges_at(quilt_id, clash.second, b, second) is some(y)
    and meeting(clash.first, x, clash.second, y) == clash.fabric
}

// A block's edges as it lies, if it's at this place and has this design.
pub spec fn State.edges_at(self, quilt_id: Str, spot: Spot, id: Str, design: Design?) -> Edges? {
  place = try @placements.row(id)
  if place.quilt_id == quilt_id and place.spot == spot {
    (try design).edges.turned(place.turn)
  } else {
    none
  }
}
