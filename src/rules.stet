// The rules that every change has to follow, whichever mutation, job or sign-up made it. If one is
// broken, nothing is saved. state.tests breaks each of them on purpose.
part of state

pub State is saved_state.Stored {
  keeps_members = true
  keeps_jobs = true
  staff_role = Role.coordinator.rank()  // The lowest rank for an export that takes `Staff`.

  fn rules(before: State, after: State, edit tx: saved_state.Tx) {
    // A new table won't compile until it's listed here, which is the time to give it rules.
    State {
      names,
      fabrics: _,
      last_fabric_id: _,
      blocks: _,
      quilts,
      placements: _,
      requests: _,
      notes: _,
    } = after

    is_member = tx.role >= Role.member.rank()
    is_coordinator = tx.role >= Role.coordinator.rank()

    only_own_name = names.all_changes(before.names, (member_id, _, _) => member_id == tx.user_id)
    tx.guard_rule("only a coordinator can set someone else's name", only_own_name or is_coordinator)

    // This isn't an invariant, so that namesakes who are already in can stay. A rule can't see what
    // role someone had before, so people.stet sees to those who come in under the name they had.
    are_free = names.all_changes(before.names, (member_id, _, now) => {
      name = now else return true
      not is_let_in(tx.members, member_id) or not after.is_name_in_use(tx.members, name, member_id)
    })

    tx.guard_rule("nobody in the circle is given a name that's in use", are_free)

    are_legible = names.all_changes(before.names, (member_id, _, now) => {
      name = now else return true
      not is_let_in(tx.members, member_id) or naming.flaw_in(name) is none
    })

    tx.guard_rule("a member's new name reads as it's typed", are_legible)

    may_change = is_member or changes_nothing(before, after)
    kept_out = tx.keeps_rule("only members change anything", may_change)
    proved require kept_out

    in_own_name = adds_in_name_of(before, after, tx.user_id)
    kept_in_own_name = tx.keeps_rule("nobody adds anything in someone else's name", in_own_name)
    proved require kept_in_own_name

    only_own = is_coordinator or changes_only_own(before, after, tx.user_id)
    kept_own = tx.keeps_rule("only a coordinator can change what someone else added", only_own)
    proved require kept_own

    are_spared = is_coordinator or spares_relied_on(before, after)
    kept_spared = tx.keeps_rule("only a coordinator changes a fabric that's relied on", are_spared)
    proved require kept_spared

    // One cloth that's listed twice would hide its clashes. This isn't an invariant, so that saved
    // data that has such a pair still opens.
    are_unlike = after.fabrics.all_new_values(
      before.fabrics,
      fabric => fabric.cloth.name,
      name => after.count_named(name) <= 1,
    )
    kept_unlike = tx.keeps_rule("no fabric is given a name that reads like another's", are_unlike)
    proved require kept_unlike

    have_no_flaw = after.fabrics.all_new_values(
      before.fabrics,
      fabric => fabric.cloth.name,
      name => naming.flaw_in(name) is none,
    )
    kept_legible = tx.keeps_rule("a fabric's new name reads as it's typed", have_no_flaw)
    proved require kept_legible

    may_plan = is_coordinator or quilts.all_changes(before.quilts, (_, _, _) => false)
    kept_plans = tx.keeps_rule("only a coordinator plans a quilt", may_plan)
    proved require kept_plans

    only_own_rows = keeps_to_own_rows(before, after, tx.user_id, is_coordinator)
      or accepts_a_trade(before, after, tx.user_id)
    kept_rows = tx.keeps_rule("members arrange only their own rows", only_own_rows)
    proved require kept_rows

    are_known = lays_only_into_accepted(before, after)
    kept_known = tx.keeps_rule("a block is only laid into a clash that was accepted", are_known)
    proved require kept_known

    is_ready = finishes_only_ready(before, after)
    kept_ready = tx.keeps_rule("a quilt is only finished when it's full, with no clashes", is_ready)
    proved require kept_ready

    is_final = spares_finished(before, after)
    kept_final = tx.keeps_rule("nothing in a finished quilt changes", is_final)
    proved require kept_final

    are_noted = notes_corrections(before, after, tx.user_id)
    kept_noted = tx.keeps_rule("correcting edges in another's row leaves a note", are_noted)
    proved require kept_noted

    ends_fairly = ends_requests_fairly(before, after, tx.user_id, is_coordinator)
    kept_fair =
      tx.keeps_rule("a request lasts until it's answered, withdrawn or lapses", ends_fairly)
    proved require kept_fair
  }

  // These are true of all the rows, so a release also tests them on the rows that it starts with.
  fn invariants(before: State, after: State, edit checks: saved_state.Checks) {
    are_listed = fabrics_are_listed(before, after)
    kept_fabrics = checks.keeps_rule("a block's fabrics are all listed", are_listed)
    proved require kept_fabrics

    may_lie = blocks_may_lie_so(before, after)
    kept_upright = checks.keeps_rule("a placed block exists, and is upright if it must be", may_lie)
    proved require kept_upright

    are_apart = after.placements.all_new_values(
      before.placements,
      it => (it.quilt_id, it.spot),
      ((quilt_id, spot)) => after.count_at(quilt_id, spot) <= 1,
    )
    kept_apart = checks.keeps_rule("a place holds only one block", are_apart)
    proved require kept_apart

    are_inside = blocks_are_inside(before, after)
    kept_inside = checks.keeps_rule("every placed block is inside its quilt", are_inside)
    proved require kept_inside

    all_stand = requests_stand(before, after)
    kept_standing = checks.keeps_rule("a request that has lapsed is ended", all_stand)
    proved require kept_standing
  }
}

// ## Who may change what

fn changes_nothing(before: State, after: State) -> Bool {
  after.fabrics.all_changes(before.fabrics, (_, _, _) => false)
    and after.blocks.all_changes(before.blocks, (_, _, _) => false)
    and after.placements.all_changes(before.placements, (_, _, _) => false)
    and after.requests.all_changes(before.requests, (_, _, _) => false)
    and after.notes.all_changes(before.notes, (_, _, _) => false)
}

// A coordinator's correction leaves the owner alone, so this doesn't test it.
fn adds_in_name_of(before: State, after: State, user_id: Str) -> Bool {
  after.fabrics.all_new_values(before.fabrics, fabric => fabric.added_by, id => id == user_id)
    and after.blocks.all_new_values(before.blocks, block => block.maker_id, id => id == user_id)
    and after.requests.all_changes(
      before.requests,
      (_, _, now) => now is none or now?.asker_id == user_id,
    )
    and after.notes.all_changes(before.notes, (_, _, now) => now is none or now?.owner == user_id)
}

fn changes_only_own(before: State, after: State, user_id: Str) -> Bool {
  after.fabrics.all_old_rows(before.fabrics, fabric => fabric.added_by == user_id)
    and after.blocks.all_old_rows(before.blocks, block => block.maker_id == user_id)
    and after.notes.all_old_rows(before.notes, note => note.owner == user_id)
}

fn spares_relied_on(before: State, after: State) -> Bool {
  after.fabrics.all_changes(before.fabrics, (id, was, now) => {
    was is none or now is none or not before.is_relied_on(id)  // An invariant covers removing one.
  })
}

// A coordinator may also lift a block whose place has gone.
fn keeps_to_own_rows(before: State, after: State, user_id: Str, is_coordinator: Bool) -> Bool {
  after.placements.all_changes(before.placements, (_, was, now) => {
    may_lift = was is some(place)
      and (before.gives_place(place, user_id)
        or (is_coordinator and not after.has_place(place.quilt_id, place.spot)))
    may_lay = now is some(place) and before.gives_place(place, user_id)
    (was is none or may_lift) and (now is none or may_lay)
  })
}

fn State.gives_place(self, place: Placement, member_id: Str) -> Bool {
  claim result
    == (@quilts.row(place.quilt_id) is some(saved)
      and place.spot.row <= saved.plan.arrangers.size
      and saved.plan.arrangers[place.spot.row - 1] == member_id)

  @quilts.get(place.quilt_id) is some(quilt) and quilt.plan.gives_row(place.spot.row, member_id)
}

// Another rule puts the new note under the corrector's name.
fn notes_corrections(before: State, after: State, user_id: Str) -> Bool {
  after.blocks.all_changes(before.blocks, (id, was, now) => {
    if was is none or now is none or was?.design.edges == now?.design.edges { return true }
    place = before.placements.get(id) else return true
    before.gives_place(place, user_id) or adds_note(before, after, place.quilt_id)
  })
}

// ## Trades

// Whether the change accepts a request, which is the only way to arrange another's row.
fn accepts_a_trade(before: State, after: State, user_id: Str) -> Bool {
  after.requests.size() < before.requests.size()
    and after.requests.all_changes(before.requests, (key, was, now) => {
      (some(saved), none) = (was, now) else return false
      saved.asked_id == user_id
        and before.stands(key.0, saved)
        and adds_note(before, after, key.0)
        and makes_just(before, after, key.0, saved.request.terms)
    })
}

// The change finds both places as the asker saw them, leaves both just as they asked, with no clash
// accepted, and moves no other block.
fn makes_just(before: State, after: State, quilt_id: Str, terms: Terms) -> Bool {
  Terms { own, got, other, given, own_was, other_was } = terms
  is_as_seen = before.lies_at(quilt_id, other, got.block_id, other_was) and match own_was {
    some(turn) => before.lies_at(quilt_id, own, given.block_id, turn)
    none => before.count_at(quilt_id, own) == 0 and not before.placements.has(given.block_id)
  }

  is_as_seen
    and after.placements.get(got.block_id) == Placement { quilt_id, spot: own, turn: got.turn }
    and after.placements.get(given.block_id)
      == Placement { quilt_id, spot: other, turn: given.turn }
    and after.placements.all_changes(
      before.placements,
      (id, _, _) => id == got.block_id or id == given.block_id,
    )
}

// Other rules see to it that only a place's arranger replaces its request.
fn ends_requests_fairly(before: State, after: State, user_id: Str, is_coordinator: Bool) -> Bool {
  after.requests.all_changes(before.requests, (key, was, now) => {
    (some(saved), none) = (was, now) else return true
    is_withdrawn = saved.asker_id == user_id or is_coordinator
    is_answered = saved.asked_id == user_id and adds_note(before, after, key.0)
    is_withdrawn or is_answered or not after.stands(key.0, saved)
  })
}

fn adds_note(before: State, after: State, quilt_id: Str) -> Bool {
  after.notes.count_under(quilt_id) > before.notes.count_under(quilt_id)
}

// ## Clashes

// A corrected block hasn't been laid again, so a correction may still bring a clash to light.
fn lays_only_into_accepted(before: State, after: State) -> Bool {
  after.placements.all_changes(before.placements, (id, _, now) => {
    place = now else return true
    if not after.blocks.has(id) { return true }  // An invariant refuses that.
    after.has_only_accepted_clashes(place)
  })
}

fn State.has_only_accepted_clashes(self, place: Placement) -> Bool {
  quilt = @quilts.get(place.quilt_id) else return false
  clashes = @layout_of(place.quilt_id, quilt.plan.grid()).clashes()
  clashes.all(
    clash => (clash.first != place.spot and clash.second != place.spot) or place.accepted.has(clash)
  )
}

// ## Finished quilts

fn finishes_only_ready(before: State, after: State) -> Bool {
  after.quilts.all_changes(before.quilts, (id, _, now) => {
    quilt = now else return true
    not quilt.is_finished or after.layout_of(id, quilt.plan.grid()).is_ready()
  })
}

// All that may happen to a finished quilt is that it's reopened.
fn spares_finished(before: State, after: State) -> Bool {
  same_plan = after.quilts.all_changes(before.quilts, (_, was, now) => {
    was?.is_finished != true or now?.plan == was?.plan
  })

  same_places = after.placements.all_changes(before.placements, (id, _, now) => {
    not before.is_in_finished_quilt(id)
      and not (now is some(it) and before.is_finished(it.quilt_id))
  })

  same_blocks = after.blocks.all_changes(before.blocks, (id, was, _) => {
    was is none or not before.is_in_finished_quilt(id)
  })

  same_plan and same_places and same_blocks
}
