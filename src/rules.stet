// The rules that every change has to follow, whichever mutation, job or sign-up made it. If one is
// broken, nothing is saved. state.tests breaks each of them on purpose.
part of state

pub State is saved_state.Stored {
  keeps_members = true
  keeps_jobs = true
  staff_role = Role.coordinator.rank()  // The lowest rank for an export that takes `Staff`.

  fn rules(before: State, after: State, edit tx: saved_state.Tx) {
    State { names, fabrics, last_fabric_id: _, blocks, quilts, placements, notes } = after

    is_member = tx.role >= Role.member.rank()
    is_coordinator = tx.role >= Role.coordinator.rank()

    only_own_name = names.all_changes(before.names, (member_id, _, _) => member_id == tx.user_id)
    tx.guard_rule("only a coordinator can set someone else's name", only_own_name or is_coordinator)

    nothing_changed = fabrics.all_changes(before.fabrics, (_, _, _) => false)
      and blocks.all_changes(before.blocks, (_, _, _) => false)
      and placements.all_changes(before.placements, (_, _, _) => false)
      and notes.all_changes(before.notes, (_, _, _) => false)
    kept_out = tx.keeps_rule("only members change anything", is_member or nothing_changed)
    proved require kept_out

    // A coordinator's correction leaves the name alone, so this doesn't test it.
    in_own_name = fabrics.all_new_values(
      before.fabrics,
      fabric => fabric.added_by,
      id => id == tx.user_id,
    )
      and blocks.all_new_values(before.blocks, block => block.maker_id, id => id == tx.user_id)
      and notes.all_changes(before.notes, (_, _, now) => now is none or now?.owner == tx.user_id)
    kept_in_own_name = tx.keeps_rule("nobody adds anything in someone else's name", in_own_name)
    proved require kept_in_own_name

    only_own = fabrics.all_old_rows(before.fabrics, fabric => fabric.added_by == tx.user_id)
      and blocks.all_old_rows(before.blocks, block => block.maker_id == tx.user_id)
      and notes.all_old_rows(before.notes, note => note.owner == tx.user_id)
    kept_own = tx.keeps_rule(
      "only a coordinator can change what someone else added",
      only_own or is_coordinator,
    )
    proved require kept_own

    same_quilts = quilts.all_changes(before.quilts, (_, _, _) => false)
    kept_plans = tx.keeps_rule("only a coordinator plans a quilt", same_quilts or is_coordinator)
    proved require kept_plans

    only_own_rows = placements.all_changes(before.placements, (_, was, now) => {
      may_lift = was is some(place)
        and (before.gives_place(place, tx.user_id)
          or (is_coordinator and not after.has_place(place.quilt_id, place.spot)))
      may_lay = now is some(place) and before.gives_place(place, tx.user_id)
      (was is none or may_lift) and (now is none or may_lay)
    })

    kept_rows = tx.keeps_rule("members arrange only their own rows", only_own_rows)
    proved require kept_rows

    is_ready = quilts.all_changes(before.quilts, (id, _, now) => {
      quilt = now else return true
      not quilt.is_finished or after.layout_of(id, quilt.plan.grid()).is_ready()
    })

    kept_ready = tx.keeps_rule("a quilt is only finished when it's full, with no clashes", is_ready)
    proved require kept_ready

    kept_final =
      tx.keeps_rule("nothing in a finished quilt changes", spares_finished(before, after))
    proved require kept_final
  }

  // These are true of all the rows, so a release also tests them on the rows that it starts with.
  // One that ties two tables together tests the rows that point, and then those they point to.
  fn invariants(before: State, after: State, edit checks: saved_state.Checks) {
    State { fabrics, blocks, quilts, placements, .. } = after

    has_fabrics = blocks.all_new_values(
      before.blocks,
      block => block.design,
      it => after.has_fabrics_of(it),
    )
      and fabrics.all_changes(before.fabrics, (id, _, fabric) => {
        fabric is not none or blocks.count_by(it => it.fabric, id) == 0
      })

    kept_fabrics = checks.keeps_rule("a block's fabrics are all listed", has_fabrics)
    proved require kept_fabrics

    may_lie_so = placements.all_changes(before.placements, (id, _, _) => after.may_lie_so(id))
      and blocks.all_changes(before.blocks, (id, was, _) => was is none or after.may_lie_so(id))
    kept_upright =
      checks.keeps_rule("a placed block exists, and is upright if it must be", may_lie_so)
    proved require kept_upright

    one_to_a_place = placements.all_new_values(
      before.placements,
      it => (it.quilt_id, it.spot),
      ((quilt_id, spot)) => after.count_at(quilt_id, spot) <= 1,
    )
    kept_apart = checks.keeps_rule("a place holds only one block", one_to_a_place)
    proved require kept_apart

    are_inside = placements.all_new_values(
      before.placements,
      it => (it.quilt_id, it.spot),
      ((quilt_id, spot)) => after.has_place(quilt_id, spot),
    )
      and quilts.all_changes(before.quilts, (id, was, now) => {
        was is none or now?.plan == was?.plan or after.holds_its_blocks(id)
      })

    kept_inside = checks.keeps_rule("every placed block is inside its quilt", are_inside)
    proved require kept_inside
  }
}

// All that may happen to a finished quilt is that it's reopened.
fn spares_finished(before: State, after: State) -> Bool {
  same_plan = after.quilts.all_changes(before.quilts, (_, was, now) => {
    was?.is_finished != true or now?.plan == was?.plan
  })

  same_places = after.placements.all_changes(before.placements, (id, _, now) => {
    not before.is_in_finished_quilt(id)
      and not (now is some(it) and before.is_finished(it.quilt_id))
  })

  same_blocks = after.blocks.all_changes(before.blocks, (id, was, _) => {
    was is none or not before.is_in_finished_quilt(id)
  })

  same_plan and same_places and same_blocks
}

fn State.gives_place(self, place: Placement, member_id: Str) -> Bool {
  @quilts.get(place.quilt_id) is some(quilt) and quilt.plan.gives_row(place.spot.row, member_id)
}

fn State.may_lie_so(self, block_id: Str) -> Bool {
  placement = @placements.get(block_id) else return true
  @blocks.get(block_id) is some(block) and block.design.may_take(placement.turn)
}

fn State.holds_its_blocks(self, quilt_id: Str) -> Bool {
  claim result == (every id: Text { @is_held(quilt_id, id) })

  placed = @placements.all_with_key(it => it.quilt, quilt_id).values()
  placed.all(placement => @has_place(quilt_id, placement.spot))
}

// The block either has a place in this quilt, or isn't in it at all.
spec fn State.is_held(self, quilt_id: Str, block_id: Str) -> Bool {
  if @placements.row(block_id) is some(placement) and placement.quilt_id == quilt_id {
    @has_place(quilt_id, placement.spot)
  }
}
