// Who may see and do what. Queries and mutations get their rows from these functions, and don't
// test the caller themselves.
part of state

import calls { Seen }
import server/backend { User }

// A caller who has been let in to the circle. Only this module can make one, so a query can't skip
// the check, or ask as someone else.
pub check Viewer { pub readonly id: Text, pub readonly is_coordinator: Bool }

pub fn viewer_of(user: User) -> Viewer {
  claim succeeds == (user.role >= Role.member.rank())
  claim if succeeds {
    result.id == user.id and result.is_coordinator == (user.role >= Role.coordinator.rank())
  }

  if user.role < Role.member.rank() {
    fail calls.forbidden("The coordinator hasn't let you in yet.").with_code("waiting")
  }

  Viewer { id: user.id, is_coordinator: user.role >= Role.coordinator.rank() }
}

// Whether they may change or remove something that `owner_id` added.
pub fn Viewer.may_change(self, owner_id: Str) -> Bool { @id == owner_id or @is_coordinator }

// ## People

// This is all that someone may see while they wait to be let in.
pub fn State.own_name(self, user: User) -> Text { @names.get(user.id) else "" }

pub fn State.name_of(self, _viewer: Viewer, id: Str) -> Text { @names.get(id) else "" }

// Only for members, since the answer says who is in the circle.
pub fn State.check_new_name(self, _viewer: Viewer, tx: saved_state.Tx, name: Str, id: Str) {
  naming.check_new(:member, name, @is_name_in_use(tx.members, name, id))
}

// ## Fabrics

pub fn State.all_fabrics(self, _viewer: Viewer) -> Map<FabricId, Fabric> { @fabrics.all().to_map() }

pub fn State.count_fabrics_named(self, _viewer: Viewer, name: Str) -> Int { @count_named(name) }

pub fn State.fabric_name(self, _viewer: Viewer, id: FabricId) -> Text {
  @fabrics.get(id)?.cloth.name else panic("a block's fabrics are all listed")
}

pub fn State.cloth(self, _viewer: Viewer, id: FabricId) -> Cloth? { @fabrics.get(id)?.cloth }

pub fn State.fabric_to_change(self, viewer: Viewer, id: FabricId) -> Fabric {
  fabric = @fabrics.get(id) else fail calls.not_found("That fabric has been removed.")
  if not viewer.may_change(fabric.added_by) {
    fail calls.forbidden("Only whoever added a fabric, or a coordinator, can change it.")
  }

  fabric
}

// Whether others' work keeps them from changing a fabric's name, colors or print.
pub fn State.is_locked_for(self, viewer: Viewer, id: FabricId) -> Bool {
  not viewer.is_coordinator and @is_relied_on(id)
}

pub fn State.count_blocks_with(self, _viewer: Viewer, fabric_id: FabricId) -> Int {
  @blocks.count_by(it => it.fabric, fabric_id)
}

// The ids of the blocks that have it on an edge or in the middle.
pub fn State.blocks_with(self, _viewer: Viewer, fabric_id: FabricId) -> List<Text> {
  claim every id: Text {
    result.has(id) == (@blocks.row(id) is some(it) and it.design.is_made_with(fabric_id))
  }

  claim result.all_distinct(id => id)

  @blocks.all_with_key(it => it.fabric, fabric_id).keys()
}

// ## Blocks

pub fn State.all_blocks(self, _viewer: Viewer) -> Map<Text, SavedBlock> { @blocks.all().to_map() }

pub fn State.shown_block(self, _viewer: Viewer, id: Str, saved: SavedBlock) -> Block {
  @block_of(id, saved)
}

pub fn State.block(self, _viewer: Viewer, id: Str) -> SavedBlock {
  @blocks.get(id) else fail calls.not_found("That block has been removed.")
}

pub fn State.block_to_change(self, viewer: Viewer, id: Str) -> SavedBlock {
  block = @block(viewer, id)
  if not viewer.may_change(block.maker_id) {
    fail calls.forbidden("Only a block's maker, or a coordinator, can change it.")
  }

  if @is_in_finished_quilt(id) {
    fail calls.forbidden("That block's quilt is finished, so it can't be changed.")
  }

  block
}

// ## Quilts

pub fn State.all_quilts(self, _viewer: Viewer) -> Map<Text, SavedQuilt> { @quilts.all().to_map() }

pub fn State.quilt(self, _viewer: Viewer, id: Str) -> SavedQuilt {
  @quilts.get(id) else fail calls.not_found("That quilt has been deleted.")
}

pub fn State.open_quilt(self, viewer: Viewer, id: Str) -> SavedQuilt {
  quilt = @quilt(viewer, id)
  if quilt.is_finished {
    fail calls.forbidden("That quilt is finished. A coordinator has to reopen it first.")
  }

  quilt
}

pub fn State.layout(self, viewer: Viewer, quilt_id: Str) -> Layout {
  claim succeeds == (@quilts.row(quilt_id) is not none)
  claim if succeeds { @is_shown_by(quilt_id, result) }
  claim if succeeds and @quilts.row(quilt_id) is some(saved) {
    result.grid.rows == saved.plan.arrangers.size and result.grid.columns == saved.plan.columns
  }

  @layout_of(quilt_id, @quilt(viewer, quilt_id).plan.grid())
}

// ## Arranging

pub fn State.placement(self, _viewer: Viewer, block_id: Str) -> Placement? {
  @placements.get(block_id)
}

// Where a block is, if that's in a row that's someone else's, or nobody's.
pub fn State.place_outside_own_rows(self, viewer: Viewer, block_id: Str) -> Placement? {
  place = try @placements.get(block_id)
  if @gives_place(place, viewer.id) { none } else { place }
}

// Where a block is, as in "row 2 of Spring", or none if it's in the basket.
pub fn State.whereabouts(self, viewer: Viewer, block_id: Str) -> Text? {
  placement = try @placements.get(block_id)
  "row {placement.spot.row} of {@quilt(viewer, placement.quilt_id).plan.name}"
}

pub fn State.is_filled(self, _viewer: Viewer, quilt_id: Str, spot: Spot) -> Bool {
  @count_at(quilt_id, spot) > 0
}

pub fn State.check_may_arrange(self, viewer: Viewer, quilt_id: Str, spot: Spot) {
  // The rules would all hold if everyone were refused, so this claims exactly who isn't.
  claim succeeds
    == (@quilts.row(quilt_id) is some(saved)
      and not saved.is_finished
      and spot.column <= saved.plan.columns
      and spot.row <= saved.plan.arrangers.size
      and saved.plan.arrangers[spot.row - 1] == viewer.id)

  plan = @open_quilt(viewer, quilt_id).plan
  if not plan.grid().has(spot) {
    fail calls.invalid("That place is no longer part of the quilt.")
  }

  if not plan.gives_row(spot.row, viewer.id) {
    fail calls.forbidden("Row {spot.row} isn't yours to arrange.")
  }
}

// ## Trades

// The id of whoever arranges the trade's other place, which may be the viewer's own.
pub fn State.trading_partner(self, viewer: Viewer, quilt_id: Str, terms: Terms) -> Text {
  @check_may_arrange(viewer, quilt_id, terms.own)
  if not @has_place(quilt_id, terms.other) {
    fail calls.invalid("That place is no longer part of the quilt.")
  }

  row = terms.other.row
  @quilt(viewer, quilt_id).plan.arrangers[row - 1]
    else fail calls.invalid("Nobody arranges row {row}, so there's nobody to ask.")
}

pub fn State.requests_on(self, _viewer: Viewer, quilt_id: Str) -> List<SavedRequest> {
  @requests.all().under(quilt_id).values()
}

pub fn State.request_to_answer(
  self,
  viewer: Viewer,
  quilt_id: Str,
  seen: Seen<Request>,
) -> SavedRequest {
  saved = @pending(quilt_id, seen)
  if saved.asked_id != viewer.id {
    fail calls.forbidden("Only whoever was asked for a trade can accept or decline it.")
  }

  if not @stands(quilt_id, saved) { panic("a request that no longer stands has been ended") }
  saved
}

pub fn State.check_may_withdraw(self, viewer: Viewer, quilt_id: Str, seen: Seen<Request>) {
  if not viewer.may_change(@pending(quilt_id, seen).asker_id) {
    fail calls.forbidden("Only whoever asked for a trade, or a coordinator, can withdraw it.")
  }
}

fn State.pending(self, quilt_id: Str, seen: Seen<Request>) -> SavedRequest {
  saved = @requests.get(key_of(quilt_id, seen.value.terms.own))
    else fail calls.not_found("That request has ended.")
  message = "That request has been replaced by another. Have another look."
  seen.check_unchanged(saved.request, message: message)
  saved
}

// ## Notes

// Each comes with its id and its author's. Every member may read them, and only a member has a
// Viewer.
pub fn State.notes_on(self, _viewer: Viewer, quilt_id: Str) -> List<(Text, Text, Note)> {
  @notes.all().under(quilt_id).map(row => {
    stored = row.value()
    note = stored.read(private_rows.read_as(stored.owner)) else panic("that's its owner")
    (row.key().1, stored.owner, note)
  })
}

pub fn State.check_may_remove_note(self, viewer: Viewer, quilt_id: Str, id: Str) {
  stored = @notes.get((quilt_id, id)) else fail calls.not_found("That note has been removed.")
  if not viewer.may_change(stored.owner) {
    fail calls.forbidden("Only a note's author, or a coordinator, can remove it.")
  }
}
