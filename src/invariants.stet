// What has to be true of all the rows, for `invariants` in rules.stet. One that ties two tables
// together tests the rows that point, and then those that they point to.
part of state

fn fabrics_are_listed(before: State, after: State) -> Bool {
  are_known = after.blocks.all_new_values(
    before.blocks,
    block => block.design,
    it => after.has_fabrics_of(it),
  )
  are_kept = after.fabrics.all_changes(before.fabrics, (id, _, now) => {
    now is not none or after.blocks.count_by(it => it.fabric, id) == 0
  })

  are_known and are_kept
}

// That rule goes by an index. This shows that it would notice a fabric in any part of a block.
pub proof fn a_used_fabric_is_counted(db: State, block_id: Text, block: SavedBlock, id: FabricId) {
  require db.blocks.row(block_id) == block and block.design.is_made_with(id)
  claim db.blocks.count_by(it => it.fabric, id) > 0
}

fn blocks_may_lie_so(before: State, after: State) -> Bool {
  after.placements.all_changes(before.placements, (id, _, _) => after.may_lie_so(id))
    and after.blocks.all_changes(before.blocks, (id, was, _) => was is none or after.may_lie_so(id))
}

fn State.may_lie_so(self, block_id: Str) -> Bool {
  claim result
    == if @placements.row(block_id) is some(it) {
      @blocks.row(block_id) is some(saved) and (it.turn is :as_made or not saved.design.is_upright)
    }

  placement = @placements.get(block_id) else return true
  @blocks.get(block_id) is some(block) and block.design.may_take(placement.turn)
}

// The rule that a place holds only one block goes by an index. This shows that it would notice two.
pub proof fn a_shared_place_is_counted(
  db: State,
  a: Text,
  b: Text,
  first: Placement,
  second: Placement,
) {
  require a != b and db.placements.row(a) == first and db.placements.row(b) == second
  require first.quilt_id == second.quilt_id and first.spot == second.spot
  claim db.count_at(first.quilt_id, first.spot) > 1
}

fn blocks_are_inside(before: State, after: State) -> Bool {
  are_laid_inside = after.placements.all_new_values(
    before.placements,
    it => (it.quilt_id, it.spot),
    ((quilt_id, spot)) => after.has_place(quilt_id, spot),
  )
  are_left_inside = after.quilts.all_changes(before.quilts, (id, was, now) => {
    was is none or now?.plan == was?.plan or after.holds_its_blocks(id)
  })

  are_laid_inside and are_left_inside
}

fn State.holds_its_blocks(self, quilt_id: Str) -> Bool {
  claim result == (every id: Text { @is_held(quilt_id, id) })

  placed = @placements.all_with_key(it => it.quilt, quilt_id).values()
  placed.all(placement => @has_place(quilt_id, placement.spot))
}

fn requests_stand(before: State, after: State) -> Bool {
  are_made_standing = after.requests.all_changes(before.requests, (key, _, now) => {
    after.stands(key.0, now else return true)
  })

  keep_their_places = after.quilts.all_changes(before.quilts, (id, was, now) => {
    is_harmless = was is none or (now?.plan == was?.plan and now?.is_finished == false)
    is_harmless or after.has_no_lapsed_request(id)
  })

  keep_their_blocks = after.blocks.all_changes(before.blocks, (id, _, now) => {
    now is not none or after.requests.count_by(it => it.block, id) == 0
  })

  are_made_standing and keep_their_places and keep_their_blocks
}

fn State.has_no_lapsed_request(self, quilt_id: Str) -> Bool {
  claim result == (every key: PlaceKey { not @has_lapsed(quilt_id, key) })

  @requests.all().under(quilt_id).values().all(saved => @stands(quilt_id, saved))
}
