// The rules that every change has to follow, whichever mutation, job or sign-up made it. If one is
// broken, nothing is saved. state.tests breaks each of them on purpose.
part of state

pub State is saved_state.Stored {
  keeps_members = true
  keeps_jobs = true
  staff_role = Role.coordinator.rank()  // The lowest rank for an export that takes `Staff`.

  fn rules(before: State, after: State, edit tx: saved_state.Tx) {
    State { names, fabrics, last_fabric_id: _, blocks, quilts } = after

    is_member = tx.role >= Role.member.rank()
    is_coordinator = tx.role >= Role.coordinator.rank()

    only_own_name = names.all_changes(before.names, (member_id, _, _) => member_id == tx.user_id)
    tx.guard_rule("only a coordinator can set someone else's name", only_own_name or is_coordinator)

    nothing_changed = fabrics.all_changes(before.fabrics, (_, _, _) => false)
      and blocks.all_changes(before.blocks, (_, _, _) => false)
    kept_out = tx.keeps_rule("only members change anything", is_member or nothing_changed)
    proved require kept_out

    // A coordinator's correction leaves the name alone, so this doesn't test it.
    in_own_name = fabrics.all_new_values(
      before.fabrics,
      fabric => fabric.added_by,
      id => id == tx.user_id,
    ) and blocks.all_new_values(before.blocks, block => block.maker_id, id => id == tx.user_id)
    kept_in_own_name = tx.keeps_rule("nobody adds anything in someone else's name", in_own_name)
    proved require kept_in_own_name

    only_own = fabrics.all_old_rows(before.fabrics, fabric => fabric.added_by == tx.user_id)
      and blocks.all_old_rows(before.blocks, block => block.maker_id == tx.user_id)
    kept_own = tx.keeps_rule(
      "only a coordinator can change what someone else added",
      only_own or is_coordinator,
    )
    proved require kept_own

    same_quilts = quilts.all_changes(before.quilts, (_, _, _) => false)
    kept_plans = tx.keeps_rule("only a coordinator plans a quilt", same_quilts or is_coordinator)
    proved require kept_plans
  }

  // These are true of all the rows, so a release also tests them on the rows that it starts with.
  fn invariants(before: State, after: State, edit checks: saved_state.Checks) {
    State { fabrics, blocks, .. } = after

    has_fabrics = blocks.all_new_values(
      before.blocks,
      block => block.design,
      it => after.has_fabrics_of(it),
    )
      and fabrics.all_changes(before.fabrics, (id, _, fabric) => {
        fabric is not none or blocks.count_by(it => it.fabric, id) == 0
      })

    kept_fabrics = checks.keeps_rule("a block's fabrics are all listed", has_fabrics)
    proved require kept_fabrics
  }
}
