// What the server saves. rules.stet has the rules that every change has to follow, and access.stet
// says who may see and do what. The words that only claims use are in meanings/.
part access
part invariants
part meanings/rows
part requests
part rules

import server/members
import server/private_rows { Private }
import server/saved_state
import server/store
import ../share/block { Block, Design, Piece, Turn }
import ../share/cloth { Cloth, FabricId }
import ../share/layout { Clash, Grid, Layout, Spot }
import ../share/plan { Plan }
import ./naming
import ./roles { Role }

pub type UserName = Text
  where not it.is_blank() and it.char_count() <= 100, "Enter a name of up to 100 characters."

pub data Fabric { added_by: Text, cloth: Cloth }

// Finds the members or the fabrics whose names read like a given one.
pub data NameIndexes { name: store.Index<Text> }

pub NameIndexes is store.Indexes<Text, UserName> {
  fn add_keys(edit self, _id: Text, name: UserName) { naming.add_to(edit @name, name) }
}

pub NameIndexes is store.Indexes<FabricId, Fabric> {
  fn add_keys(edit self, _id: FabricId, fabric: Fabric) {
    naming.add_to(edit @name, fabric.cloth.name)
  }
}

pub data SavedBlock { maker_id: Text, design: Design }

pub data BlockIndexes { fabric: store.Index<FabricId> }

pub BlockIndexes is store.Indexes<Text, SavedBlock> {
  fn add_keys(edit self, _id: Text, block: SavedBlock) {
    claim every id: FabricId {
      if block.design.is_made_with(id) { @fabric.has(id) }
    }

    Design { edges, center, .. } = block.design
    @fabric.add(edges.top)
    @fabric.add(edges.right)
    @fabric.add(edges.bottom)
    @fabric.add(edges.left)
    @fabric.add(center)
  }
}

pub data SavedQuilt { plan: Plan, is_finished: Bool = false }

// Where a block is. It's saved under the block's id, so no block can have two. `accepted` has the
// clashes that whoever laid it knew it would be in, since a rule can't see their call. They're
// only read as it's laid, so a merge leaves them naming the fabric that has gone.
pub data Placement { quilt_id: Text, spot: Spot, turn: Turn, accepted: List<Clash> = [] }

pub fn Placement.lies_at(self, quilt_id: Str, spot: Spot, turn: Turn) -> Bool {
  @quilt_id == quilt_id and @spot == spot and @turn == turn
}

pub data PlacementIndexes { quilt: store.Index<Text>, place: store.Index<(Text, Int, Int)> }

pub PlacementIndexes is store.Indexes<Text, Placement> {
  fn add_keys(edit self, _block_id: Text, placement: Placement) {
    @quilt.add(placement.quilt_id)
    @place.add((placement.quilt_id, placement.spot.row, placement.spot.column))
  }
}

pub type NoteText = Text
  where not it.is_blank() and it.char_count() <= 1_000, "Write a note of up to 1,000 characters."

pub data Note { text: NoteText, written: Moment }

// The tables are private to this module, so a query can only get rows from access.stet.
pub type State {
  names: store.Table<Text, UserName, store.InMemory, NameIndexes> = store.Table(),  // by account id
  fabrics: store.Table<FabricId, Fabric, store.InMemory, NameIndexes> = store.Table(),
  last_fabric_id: FabricId = 0,
  blocks: store.Table<Text, SavedBlock, store.InMemory, BlockIndexes> = store.Table(),
  quilts: store.Table<Text, SavedQuilt> = store.Table(),
  placements: store.Table<Text, Placement, store.InMemory, PlacementIndexes> = store.Table(),
  requests: store.Table<PlaceKey, SavedRequest, store.InMemory, RequestIndexes> = store.Table(),

  // By quilt and id. What people write would hurt most to leak, so even this module needs a Reader
  // to look inside one. A note's owner is its author.
  notes: store.Table<(Text, Text), Private<Note>> = store.Table(),
}

pub State is store.Tables

pub const database = saved_state.Database<State>.new()

// Users sign in with an email address that they've shown is theirs. Their session is in a cookie.
pub const store_options: saved_state.Options = saved_state.Options {
  members: members.Options {
    token_transport: :cookie,
    names: :confirmed_emails,
    // So that a coordinator who leaves can be removed by another.
    top_role: Role.coordinator.rank(),
  },
}

// ## Facts about the rows
// The rules and the mutations share these, so only their own claims would notice a mistake in one.

// Whether they've been let in or invited, even if they've since been disabled.
pub fn is_let_in(accounts: members.Members, id: Str) -> Bool {
  // privacy.stet lets a member's calls use this, so nothing else of the account may go into it.
  claim result == (accounts.get(id) is some(it) and it.role >= Role.member.rank())

  accounts.get(id) is some(account) and account.role >= Role.member.rank()
}

// Whether anyone in the circle has this name, apart from the account that wants it.
pub fn State.is_name_in_use(self, accounts: members.Members, name: Str, wanted_by: Str) -> Bool {
  claim result == (any id: Text {
    id != wanted_by
      and is_let_in(accounts, id)
      and @names.row(id) is some(theirs)
      and naming.read_alike(theirs, name)
  })

  holders = naming.find_alike(name, key => @names.all_with_key(it => it.name, key).keys())
  prove every id: Text {
    holders.has(id) == (@names.row(id) is some(theirs) and naming.read_alike(theirs, name))
  }

  holders.any(id => id != wanted_by and is_let_in(accounts, id))
}

pub fn State.has_fabrics_of(self, design: Design) -> Bool {
  claim result
    == (every id: FabricId { not design.is_made_with(id) or @fabrics.row(id) is not none })

  Design { edges, center, .. } = design
  @fabrics.has(edges.top)
    and @fabrics.has(edges.right)
    and @fabrics.has(edges.bottom)
    and @fabrics.has(edges.left)
    and @fabrics.has(center)
}

// How many fabrics have a name that reads like this one.
fn State.count_named(self, name: Str) -> Int {
  naming.count_alike(name, key => @fabrics.count_by(it => it.name, key))
}

fn State.has_place(self, quilt_id: Str, spot: Spot) -> Bool {
  claim result
    == (@quilts.row(quilt_id) is some(saved)
      and spot.row <= saved.plan.arrangers.size
      and spot.column <= saved.plan.columns)

  @quilts.get(quilt_id) is some(quilt) and quilt.plan.grid().has(spot)
}

pub fn State.count_at(self, quilt_id: Str, spot: Spot) -> Int {
  @placements.count_by(it => it.place, (quilt_id, spot.row, spot.column))
}

pub fn State.is_in_finished_quilt(self, block_id: Str) -> Bool {
  claim result
    == (@placements.row(block_id) is some(it) and @quilts.row(it.quilt_id)?.is_finished == true)

  @placements.get(block_id) is some(placement) and @is_finished(placement.quilt_id)
}

fn State.is_finished(self, quilt_id: Str) -> Bool {
  @quilts.get(quilt_id) is some(quilt) and quilt.is_finished
}

// Whether the fabric is in a block that someone other than its adder made, or in a finished quilt.
pub fn State.is_relied_on(self, fabric_id: FabricId) -> Bool {
  claim result == (any id: Text { @relies_on(id, fabric_id) })

  fabric = @fabrics.get(fabric_id) else return false
  for row in @blocks.all_with_key(it => it.fabric, fabric_id) {
    invariant every id: Text { _rest.rows_left().has(id) or not @relies_on(id, fabric_id) }

    if row.value().maker_id != fabric.added_by or @is_in_finished_quilt(row.key()) { return true }
  }

  false
}

fn State.layout_of(self, quilt_id: Str, grid: Grid) -> Layout {
  claim result.grid == grid and @is_shown_by(quilt_id, result)

  var layout = Layout { grid }
  for row in @placements.all_with_key(it => it.quilt, quilt_id) {
    invariant every spot: Spot {
      if layout.pieces.get(spot) is some(piece) { @has_piece(quilt_id, spot, piece) }
    }

    invariant every block_id: Text {
      if @placements.row(block_id) is some(it) and it.quilt_id == quilt_id {
        layout.pieces.has(it.spot) or _rest.rows_left().has(block_id)
      }
    }

    (id, placement) = (row.key(), row.value())
    saved = @blocks.get(id) else panic("a placed block exists")
    layout.pieces[placement.spot] = Piece { block: @block_of(id, saved), turn: placement.turn }
  }

  layout
}

fn State.block_of(self, id: Str, saved: SavedBlock) -> Block {
  Block { id, maker: @names.get(saved.maker_id) else "", design: saved.design }
}

// ## Changing rows
// These check nothing. A mutation asks access.stet first, and rules.stet stops one that forgets.

pub fn State.put_name(edit self, id: Str, take name: UserName) { @names.put(id, name) }
pub fn State.remove_name(edit self, id: Str) { @names.remove(id) }

pub fn State.add_fabric(edit self, take fabric: Fabric) -> FabricId {
  @last_fabric_id += 1
  @fabrics.insert(@last_fabric_id, fabric)
  @last_fabric_id
}

pub fn State.put_fabric(edit self, id: FabricId, take fabric: Fabric) { @fabrics.put(id, fabric) }
pub fn State.remove_fabric(edit self, id: FabricId) { @fabrics.remove(id) }

pub fn State.add_block(edit self, id: Str, take block: SavedBlock) { @blocks.insert(id, block) }
pub fn State.put_block(edit self, id: Str, take block: SavedBlock) { @blocks.put(id, block) }
pub fn State.remove_block(edit self, id: Str) { @blocks.remove(id) }

pub fn State.add_quilt(edit self, id: Str, take quilt: SavedQuilt) { @quilts.insert(id, quilt) }
pub fn State.put_quilt(edit self, id: Str, take quilt: SavedQuilt) { @quilts.put(id, quilt) }

pub fn State.remove_quilt(edit self, id: Str) {
  @quilts.remove(id)
  _ = @notes.remove_range(:under(id))
}

pub fn State.add_note(edit self, quilt_id: Str, id: Str, author_id: Str, take note: Note) {
  @notes.insert((quilt_id, id), Private(author_id, note))
}

pub fn State.remove_note(edit self, quilt_id: Str, id: Str) { @notes.remove((quilt_id, id)) }

pub fn State.put_placement(edit self, block_id: Str, take placement: Placement) {
  @placements.put(block_id, placement)
}

pub fn State.remove_placement(edit self, block_id: Str) { @placements.remove(block_id) }

// Once a quilt has shrunk or gone, this returns the blocks that have lost their places to the
// basket, and gives their ids.
pub fn State.return_loose_blocks(edit self, quilt_id: Str) -> List<Text> {
  claim every id: Text { result.has(id) == not (old self).is_held(quilt_id, id) }
  claim every id: Text {
    @place_of(id) == if result.has(id) { none } else { (old self).place_of(id) }
  }

  var returned = List<Text>()
  block_ids = @placements.all_with_key(it => it.quilt, quilt_id).keys()
  for done, block_id in block_ids {
    invariant every id: Text { @is_held(quilt_id, id) or block_ids[done..].has(id) }
    invariant every id in returned { not (old self).is_held(quilt_id, id) }
    invariant every id: Text {
      @place_of(id) == if returned.has(id) { none } else { (old self).place_of(id) }
    }

    placement = @placements.get(block_id) else continue
    if @has_place(placement.quilt_id, placement.spot) { continue }
    @placements.remove(block_id)
    returned.push(block_id)
  }

  returned
}
