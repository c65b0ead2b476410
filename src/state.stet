// What the server saves. rules.stet has the rules that every change has to follow, and access.stet
// says who may see and do what.
part access
part rules

import unicode
import server/members
import server/saved_state
import server/store
import ../share/block { Block, Design }
import ../share/cloth { Cloth, FabricId }
import ../share/plan { Plan }
import ./roles { Role }

pub type UserName = Text
  where not it.is_blank() and it.char_count() <= 100, "Enter a name of up to 100 characters."

pub data Fabric { added_by: Text, cloth: Cloth }

pub data FabricIndexes { name: store.Index<Text> }

pub FabricIndexes is store.Indexes<FabricId, Fabric> {
  // One cloth that's listed twice would hide its clashes.
  fn add_keys(edit self, _id: FabricId, fabric: Fabric) {
    @name.add_unique(unicode.name_key(fabric.cloth.name))
  }
}

pub data SavedBlock { maker_id: Text, design: Design }

pub data BlockIndexes { fabric: store.Index<FabricId> }

pub BlockIndexes is store.Indexes<Text, SavedBlock> {
  fn add_keys(edit self, _id: Text, block: SavedBlock) {
    Design { edges, center, .. } = block.design
    @fabric.add(edges.top)
    @fabric.add(edges.right)
    @fabric.add(edges.bottom)
    @fabric.add(edges.left)
    @fabric.add(center)
  }
}

pub data SavedQuilt { plan: Plan }

// The tables are private to this module, so a query can only get rows from access.stet.
pub type State {
  names: store.Table<Text, UserName> = store.Table(),  // by account id
  fabrics: store.Table<FabricId, Fabric, store.InMemory, FabricIndexes> = store.Table(),
  last_fabric_id: FabricId = 0,
  blocks: store.Table<Text, SavedBlock, store.InMemory, BlockIndexes> = store.Table(),
  quilts: store.Table<Text, SavedQuilt> = store.Table(),
}

pub State is store.Tables

pub const database = saved_state.Database<State>.new()

// Users sign in with an email address that they've shown is theirs. Their session is in a cookie.
pub const store_options: saved_state.Options = saved_state.Options {
  members: members.Options {
    token_transport: :cookie,
    names: :confirmed_emails,
    // So that a coordinator who leaves can be removed by another.
    top_role: Role.coordinator.rank(),
  },
}

pub fn State.has_fabrics_of(self, design: Design) -> Bool {
  Design { edges, center, .. } = design
  @fabrics.has(edges.top)
    and @fabrics.has(edges.right)
    and @fabrics.has(edges.bottom)
    and @fabrics.has(edges.left)
    and @fabrics.has(center)
}

// ## Changing rows
// These check nothing. A mutation asks access.stet first, and rules.stet stops one that forgets.

pub fn State.put_name(edit self, id: Str, take name: UserName) { @names.put(id, name) }
pub fn State.remove_name(edit self, id: Str) { @names.remove(id) }

pub fn State.add_fabric(edit self, take fabric: Fabric) -> FabricId {
  @last_fabric_id += 1
  @fabrics.insert(@last_fabric_id, fabric)
  @last_fabric_id
}

pub fn State.put_fabric(edit self, id: FabricId, take fabric: Fabric) { @fabrics.put(id, fabric) }
pub fn State.remove_fabric(edit self, id: FabricId) { @fabrics.remove(id) }

pub fn State.add_block(edit self, id: Str, take block: SavedBlock) { @blocks.insert(id, block) }
pub fn State.put_block(edit self, id: Str, take block: SavedBlock) { @blocks.put(id, block) }
pub fn State.remove_block(edit self, id: Str) { @blocks.remove(id) }

pub fn State.put_quilt(edit self, id: Str, take quilt: SavedQuilt) { @quilts.put(id, quilt) }
pub fn State.remove_quilt(edit self, id: Str) { @quilts.remove(id) }
