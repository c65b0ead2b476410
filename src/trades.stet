// Trades between two places of a quilt, and the requests that members send each other for them.
part meanings/trades

import calls { Seen }
import server/backend { Tx, User }
import ../share/block { Piece }
import ../share/layout { Clash, Layout, Spot, seam_name, spot_name }
import ../share/steps { Pick }
import ../share/trade { Terms, Trade, traded }
import ./quilts { Row }
import ./state { Note, NoteText, Placement, Request, SavedRequest, State, Viewer, viewer_of }

// `asker` and `asked` are names. `hold` says why it can't be accepted for now, if it can't.
pub data ListedRequest {
  request: Request,
  trade: Trade,
  asker: Text,
  asked: Text,
  hold: Text?,
  may_answer: Bool,
  may_withdraw: Bool,
}

// They're in the order of their askers' places.
export query list(user: User, db: State, quilt_id: Text) -> List<ListedRequest> {
  viewer = viewer_of(user)
  layout = db.layout(viewer, quilt_id)
  db.requests_on(viewer, quilt_id).map(saved => ListedRequest {
    request: saved.request,
    trade: trade_of(db, viewer, saved.request.terms),
    asker: db.name_of(viewer, saved.asker_id),
    asked: db.name_of(viewer, saved.asked_id),
    hold: hold_on(db, viewer, quilt_id, layout, saved.request.terms),
    may_answer: saved.asked_id == viewer.id,
    may_withdraw: viewer.may_change(saved.asker_id),
  })
}

// How many requests the member could accept now, by quilt. A quilt that has none is left out.
export query waiting(user: User, db: State) -> Map<Text, Int> {
  viewer = viewer_of(user)
  var counts = Map<Text, Int>()
  for quilt_id, _ in db.all_quilts(viewer) {
    mine = db.requests_on(viewer, quilt_id).filter(saved => saved.asked_id == viewer.id)
    if mine.is_empty() { continue }
    layout = db.layout(viewer, quilt_id)
    count = mine.count(saved => hold_on(db, viewer, quilt_id, layout, saved.request.terms) is none)
    if count > 0 { counts[quilt_id] = count }
  }

  counts
}

// Makes the trade if both places are the member's, and otherwise asks for it. `seen` is the other
// place's row, so that a page that's behind doesn't ask someone else, or trade in place of asking.
export mutation propose(
  user: User,
  edit db: State,
  edit tx: Tx,
  quilt_id: Text,
  terms: Terms,
  seen: Seen<Row>,
) {
  spec is_own =
    (old db).saved_quilt(quilt_id) is some(it) and it.plan.gives_row(terms.other.row, user.id)
  claim if succeeds and is_own {
    is_traded(old db, db, quilt_id, terms) and adds_no_clash(old db, db)
  }

  claim if succeeds and not is_own {
    moves_nothing(old db, db) and db.request_at(quilt_id, terms.own)?.request.terms == terms
  }

  viewer = viewer_of(user)
  asked_id = db.trading_partner(viewer, quilt_id, terms)
  row = quilts.shown_row(db, viewer, db.quilt(viewer, quilt_id).plan, terms.other.row)
  seen.check_unchanged(row, message: "Row {row.number} has just changed hands. Have another look.")
  if asked_id == viewer.id { return make(edit db, viewer, quilt_id, terms) }

  refuse_for(hold_on(db, viewer, quilt_id, db.layout(viewer, quilt_id), terms))
  request = Request { id: tx.new_id(), terms }
  db.put_request(quilt_id, SavedRequest { asker_id: viewer.id, asked_id, request })
}

export mutation accept(
  user: User,
  edit db: State,
  edit tx: Tx,
  quilt_id: Text,
  seen: Seen<Request>,
) {
  // It's the trade that the asker asked for, and the one that the member saw.
  claim if succeeds { answers(old db, db, user.id, quilt_id, seen.value) }
  claim if succeeds {
    is_traded(old db, db, quilt_id, seen.value.terms) and adds_no_clash(old db, db)
  }

  viewer = viewer_of(user)
  answer(edit db, edit tx, viewer, quilt_id, seen, "accepted")
  make(edit db, viewer, quilt_id, seen.value.terms)
}

export mutation decline(
  user: User,
  edit db: State,
  edit tx: Tx,
  quilt_id: Text,
  seen: Seen<Request>,
) {
  claim if succeeds {
    answers(old db, db, user.id, quilt_id, seen.value) and moves_nothing(old db, db)
  }

  answer(edit db, edit tx, viewer_of(user), quilt_id, seen, "declined")
}

export mutation withdraw(user: User, edit db: State, quilt_id: Text, seen: Seen<Request>) {
  claim if succeeds { moves_nothing(old db, db) }

  db.check_may_withdraw(viewer_of(user), quilt_id, seen)
  db.remove_request(quilt_id, seen.value)
}

// Ends the request, and leaves a note of the answer.
fn answer(
  edit db: State,
  edit tx: Tx,
  viewer: Viewer,
  quilt_id: Str,
  seen: Seen<Request>,
  verb: Str,
) {
  claim if succeeds { answers(old db, db, viewer.id, quilt_id, seen.value) }

  text = note_of_answer(db, viewer, db.request_to_answer(viewer, quilt_id, seen), verb)
  db.add_note(quilt_id, tx.new_id(), viewer.id, Note { text, written: tx.now })
  db.remove_request(quilt_id, seen.value)
}

fn note_of_answer(db: State, viewer: Viewer, saved: SavedRequest, verb: Str) -> NoteText {
  asker = db.name_of(viewer, saved.asker_id)
  Trade { own, got, other, given } = trade_of(db, viewer, saved.request.terms)
  first: Text = "{got.block.design.name} to {spot_name(own)}, {got.turn.label}"
  second: Text = "{given.block.design.name} to {spot_name(other)}, {given.turn.label}"
  NoteText.of("I {verb} {asker}'s trade: {first}, and {second}.") else panic("each name is short")
}

// Moves both blocks, or fails if the trade would be on hold.
fn make(edit db: State, viewer: Viewer, quilt_id: Str, terms: Terms) {
  claim if succeeds {
    is_traded(old db, db, quilt_id, terms) and adds_no_clash(old db, db)
  }

  refuse_for(obstacle_to(db, viewer, quilt_id, terms))
  Terms { own, got, other, given, .. } = terms
  db.put_placement(got.block_id, Placement { quilt_id, spot: own, turn: got.turn })
  db.put_placement(given.block_id, Placement { quilt_id, spot: other, turn: given.turn })
  if db.count_at(quilt_id, own) > 1 or db.count_at(quilt_id, other) > 1 {
    panic("a place held only one block before the trade")
  }

  after = db.layout(viewer, quilt_id)
  prove if (old db).has_no_shared_place() { db.has_no_shared_place() }
  prove every clash: Clash {
    if db.has_no_shared_place() and db.has_clash(quilt_id, clash) { after.has_clash(clash) }
  }

  refuse_for(clash_in(db, viewer, after, terms))
}

fn refuse_for(reason: Text?) {
  if reason is some(why) { fail calls.invalid("That trade can't be made now. {why}") }
}

// ## Why a trade can't be made

// `layout` is the quilt as it's saved.
fn hold_on(db: State, viewer: Viewer, quilt_id: Str, layout: Layout, terms: Terms) -> Text? {
  obstacle_to(db, viewer, quilt_id, terms)
    else clash_in(db, viewer, traded(layout, trade_of(db, viewer, terms)), terms)
}

// Anything but a clash.
fn obstacle_to(db: State, viewer: Viewer, quilt_id: Str, terms: Terms) -> Text? {
  claim if succeeds and result is none { is_as_seen(db, quilt_id, terms) }

  Trade { own, got, other, given } = trade_of(db, viewer, terms)
  if own == other { return "A trade is between two places." }
  if db.placement(viewer, got.block.id)?.lies_at(quilt_id, other, terms.other_was) != true {
    return "{got.block.design.name} no longer lies {terms.other_was.label} in {spot_name(other)}."
  }

  if terms.own_was is some(turn) {
    if db.placement(viewer, given.block.id)?.lies_at(quilt_id, own, turn) != true {
      return "{given.block.design.name} no longer lies {turn.label} in {spot_name(own)}."
    }
  } else if db.is_filled(viewer, quilt_id, own) {
    return "There's now a block in {spot_name(own)}."
  } else if db.whereabouts(viewer, given.block.id) is some(place) {
    return "{given.block.design.name} has left the basket. It's in {place}."
  }

  tipped = try [got, given].first_where(it => not it.block.design.may_take(it.turn))
  "{tipped.block.design.name} has to stay upright."
}

// `after` is the quilt once both blocks have moved.
fn clash_in(db: State, viewer: Viewer, after: Layout, terms: Terms) -> Text? {
  claim every it: Clash {
    if succeeds and result is none and after.has_clash(it) {
      not it.touches(terms.own) and not it.touches(terms.other)
    }
  }

  clash = try after.clashes().first_where(it => it.touches(terms.own) or it.touches(terms.other))
  "{db.fabric_name(viewer, clash.fabric)} would meet itself {seam_name(clash)}."
}

// The trade, with its blocks as they're now recorded.
fn trade_of(db: State, viewer: Viewer, terms: Terms) -> Trade {
  Terms { own, got, other, given, .. } = terms
  Trade { own, got: piece_of(db, viewer, got), other, given: piece_of(db, viewer, given) }
}

fn piece_of(db: State, viewer: Viewer, pick: Pick) -> Piece {
  saved = db.block(viewer, pick.block_id)
  Piece { block: db.shown_block(viewer, pick.block_id, saved), turn: pick.turn }
}
