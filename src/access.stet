// Who may see and do what. Queries and mutations get their rows from these functions, and don't
// test the caller themselves.
part of state

import calls
import server/backend { User }

// A caller who has been let in to the circle. Only this module can make one, so a query can't skip
// the check, or ask as someone else.
pub check Viewer { pub readonly id: Text, pub readonly is_coordinator: Bool }

pub fn viewer_of(user: User) -> Viewer {
  claim succeeds == (user.role >= Role.member.rank())
  claim if succeeds {
    result.id == user.id and result.is_coordinator == (user.role >= Role.coordinator.rank())
  }

  if user.role < Role.member.rank() {
    fail calls.forbidden("The coordinator hasn't let you in yet.").with_code("waiting")
  }

  Viewer { id: user.id, is_coordinator: user.role >= Role.coordinator.rank() }
}

// Whether they may change or remove something that `owner_id` added.
pub fn Viewer.may_change(self, owner_id: Str) -> Bool { @id == owner_id or @is_coordinator }

// ## People

// This is all that someone may see while they wait to be let in.
pub fn State.own_name(self, user: User) -> Text { @names.get(user.id) else "" }

pub fn State.name_of(self, _viewer: Viewer, id: Str) -> Text { @names.get(id) else "" }

// ## Fabrics

pub fn State.all_fabrics(self, _viewer: Viewer) -> Map<FabricId, Fabric> { @fabrics.all().to_map() }

pub fn State.fabric_named(self, _viewer: Viewer, name: Str) -> FabricId? {
  @fabrics.find(it => it.name, unicode.name_key(name))?.0
}

pub fn State.fabric_to_change(self, viewer: Viewer, id: FabricId) -> Fabric {
  fabric = @fabrics.get(id) else fail calls.not_found("That fabric has been removed.")
  if not viewer.may_change(fabric.added_by) {
    fail calls.forbidden("Only whoever added a fabric, or a coordinator, can change it.")
  }

  fabric
}

pub fn State.count_blocks_with(self, _viewer: Viewer, fabric_id: FabricId) -> Int {
  @blocks.count_by(it => it.fabric, fabric_id)
}

// ## Blocks

pub fn State.all_blocks(self, _viewer: Viewer) -> Map<Text, SavedBlock> { @blocks.all().to_map() }

pub fn State.shown_block(self, viewer: Viewer, id: Str, saved: SavedBlock) -> Block {
  Block { id, maker: @name_of(viewer, saved.maker_id), design: saved.design }
}

pub fn State.block_to_change(self, viewer: Viewer, id: Str) -> SavedBlock {
  block = @blocks.get(id) else fail calls.not_found("That block has been removed.")
  if not viewer.may_change(block.maker_id) {
    fail calls.forbidden("Only a block's maker, or a coordinator, can change it.")
  }

  block
}

// ## Quilts

pub fn State.all_quilts(self, _viewer: Viewer) -> Map<Text, SavedQuilt> { @quilts.all().to_map() }

pub fn State.quilt(self, _viewer: Viewer, id: Str) -> SavedQuilt {
  @quilts.get(id) else fail calls.not_found("That quilt has been deleted.")
}
