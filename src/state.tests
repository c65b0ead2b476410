// These tests break each rule in rules.stet on purpose. The mutations never do, so nothing else
// would notice if a rule were weakened or removed.
import ./blocks { design_of }
import ./fabrics { solid }

// Ann has added fabrics 1 to 3, and two blocks that are all of fabric 1. A quilt of two columns has
// a row for her and then one for Bo, who has placed one of those blocks at the end of it. Ann has
// left a note on it.
fn sample_state() -> State {
  var sample = State {}
  for id in 1..=3 { sample.fabrics.insert(id, fabric_by("ann", "Fabric {id}")) }
  sample.blocks.insert("spare", block_by("ann", 1111))
  sample.quilts.insert("quilt", quilt_of(2, ["ann", "bo"]))
  sample.blocks.insert("placed", block_by("ann", 1111))
  sample.placements.insert("placed", place(2, 2))
  sample.add_note("quilt", "note", "ann", hello())
  sample
}

// Bo asks Ann for her spare block, turned right, for his placed one turned left.
fn bos_request() -> SavedRequest {
  terms = Terms {
    own: place(2, 2).spot,
    got: Pick { block_id: "spare", turn: :right },
    other: place(1, 1).spot,
    given: Pick { block_id: "placed", turn: :left },
    own_was: :as_made,
    other_was: :as_made,
  }

  SavedRequest { asker_id: "bo", asked_id: "ann", request: Request { id: "first", terms } }
}

fn hello() -> Note { Note { text: "Hello", written: Moment.epoch() } }

fn place(row: Int, column: Int, turn: Turn = :as_made) -> Placement {
  Placement { quilt_id: "quilt", spot: Spot { row, column }, turn }
}

fn quilt_of(columns: Int, arrangers: [Str]) -> SavedQuilt {
  SavedQuilt {
    plan: Plan { name: "Spring", columns, arrangers: arrangers.map(id => some(Text(id))) },
  }
}

fn fabric_by(added_by: Str, name: Str) -> Fabric { Fabric { added_by, cloth: solid(name) } }

fn block_by(maker_id: Str, digits: Int) -> SavedBlock {
  SavedBlock { maker_id, design: design_of(digits) }
}

// Returns the name of the rule that this edit breaks, or "". Cora is the coordinator, and Mal is
// waiting to be let in.
fn broken_by(user_id: Str, before: State = sample_state(), make_edit: fn(edit State)) -> Text {
  role: Role = match user_id {
    "cora" => :coordinator
    "mal" => :waiting
    else => :member
  }

  var after = copy before, tx = saved_state.fake_tx(user_id, Moment.epoch(), role.rank())
  make_edit(edit after)
  saved_state.run_rules(before, after, edit tx)
  tx.broken_rule.map(rule => "{rule.text()}") else ""
}

test "only a coordinator can set someone else's name" {
  expect broken_by(each("ann", "cora"), db => db.put_name("ann", "Ann")) == ""
  expect broken_by("bo", db => db.put_name("ann", "Ann")).contains("someone else's name")
}

test "nobody in the circle is given a name that's in use" {
  (owner_role, taker_role, name) = (each(Role.all), each(Role.all), each("ann ", "Ann B."))
  var tx = saved_state.fake_tx("cora", Moment.epoch(), Role.coordinator.rank())
  (owner, taker) = (add_account(edit tx, "ann", owner_role), add_account(edit tx, "bo", taker_role))
  var before = State {}
  before.put_name(owner, "Ann")
  var after = copy before
  after.put_name(taker, name)
  saved_state.run_rules(before, after, edit tx)
  is_fine = owner_role is :waiting or taker_role is :waiting or name == "Ann B."
  expect tx.broken_rule.map(rule => "{rule.text()}".contains("in use"))
    == if is_fine { none } else { some(true) }
}

// Whether a fabric's name would stand in the other's way, which has to be so for members too.
pub fn are_same_name(saved: Str, wanted: Str) -> Bool {
  var db = State {}, tx = saved_state.fake_tx("cora", Moment.epoch(), Role.coordinator.rank())
  db.put_fabric(1, fabric_by("ann", saved))
  db.put_name(add_account(edit tx, "ann", :member), saved)
  is_in_use = db.is_name_in_use(tx.members, wanted, "bo")
  expect is_in_use == (db.count_named(wanted) > 0)
  is_in_use
}

test "no fabric, and nobody in the circle, is given a name that's blank or overrides its direction" {
  (role, name) = (each(Role.all), each("\u{202e}nnA", "A\u{202d}nn", "\u{2800}", "\u{200f}כחול"))
  is_fine = name.ends_with("כחול")
  expect broken_by("ann", db => db.put_fabric(each(3, 4), fabric_by("ann", name)))
      .contains("as it's typed")
    == not is_fine

  var after = State {}, tx = saved_state.fake_tx("cora", Moment.epoch(), Role.coordinator.rank())
  after.put_name(add_account(edit tx, "ann", role), name)
  saved_state.run_rules(State {}, after, edit tx)
  expect tx.broken_rule.map(rule => "{rule.text()}".contains("as it's typed"))
    == if is_fine or role is :waiting { none } else { some(true) }
}

fn add_account(edit tx: saved_state.Tx, name: Str, role: Role) -> Text {
  id = copy members.add_account(edit tx, name, members.no_password(), database).id
  members.set_role(edit tx, id, role.rank(), members.allowed_by_app(), database)
  id
}

test "only members change anything" {
  expect broken_by("mal", db => db.put_fabric(4, fabric_by("mal", "New"))).contains("only members")
  expect broken_by("mal", db => db.put_block("new", block_by("mal", 1111))).contains("only members")
  expect broken_by("mal", db => db.add_note("quilt", "new", "mal", hello()))
    .contains("only members")
  expect broken_by("mal", db => db.put_request("quilt", SavedRequest {
    ..bos_request(),
    asker_id: "mal",
  })).contains("only members")
}

test "someone who is no longer a member can't arrange the row that they were given" {
  var before = sample_state()
  before.quilts.put("quilt", quilt_of(2, ["ann", "mal"]))
  expect broken_by("mal", before, db => db.remove_placement("placed")).contains("only members")
}

test "nobody adds anything in someone else's name" {
  expect broken_by("ann", db => db.put_fabric(4, fabric_by("ann", "New"))) == ""
  expect broken_by("ann", db => db.put_block("new", block_by("ann", 1111))) == ""
  other = each("bo", "cora")
  expect broken_by(other, db => db.put_fabric(4, fabric_by("ann", "New"))).contains("nobody adds")
  expect broken_by(other, db => db.put_block("new", block_by("ann", 1111))).contains("nobody adds")
  expect broken_by(other, db => db.add_note("quilt", "new", "ann", hello())).contains("nobody adds")
}

test "nobody asks for a trade in someone else's name" {
  expect broken_by("bo", db => db.put_request("quilt", bos_request())) == ""
  expect broken_by(each("ann", "cora"), db => db.put_request("quilt", bos_request()))
    .contains("nobody adds")
}

test "only a coordinator can change what someone else added" {
  expect broken_by(each("ann", "cora"), db => db.remove_fabric(3)) == ""
  expect broken_by(each("ann", "cora"), db => db.remove_block("spare")) == ""
  expect broken_by("bo", db => db.remove_fabric(3)).contains("someone else added")
  expect broken_by("bo", db => db.put_fabric(3, fabric_by("bo", "Mine"))).contains("else added")
  expect broken_by("bo", db => db.put_block("spare", block_by("bo", 1111))).contains("else added")
  expect broken_by("bo", db => db.remove_note("quilt", "note")).contains("else added")
}

test "a block's fabrics are all listed" {
  unknown = block_by("ann", each(9111, 1911, 1191, 1119))
  expect broken_by("ann", db => db.put_block("new", unknown)).contains("all listed")
  expect broken_by("ann", db => db.remove_fabric(1)).contains("all listed")
}

test "no fabric is given a name that reads like another's" {
  id = each(3, 4)
  expect broken_by("ann", db => db.put_fabric(id, fabric_by("ann", "Fabric 11"))) == ""
  expect broken_by("ann", db => db.put_fabric(id, fabric_by("ann", "fabric  1")))
    .contains("reads like")
}

test "only a coordinator plans a quilt" {
  (id, all_anns) = (each("quilt", "new"), quilt_of(2, ["ann", "ann"]))
  expect broken_by("cora", db => db.put_quilt(id, all_anns)) == ""
  expect broken_by("ann", db => db.put_quilt(id, all_anns)).contains("plans a quilt")
}

test "members arrange only their own rows" {
  expect broken_by("ann", db => db.put_placement("spare", place(1, 1))) == ""
  expect broken_by("bo", db => db.put_placement("placed", place(2, 1, :half))) == ""
  other = each("ann", "cora")
  expect broken_by(other, db => db.put_placement("spare", place(2, 1))).contains("own rows")
  expect broken_by(other, db => db.remove_placement("placed")).contains("own rows")
  expect broken_by(other, db => db.put_placement("placed", place(2, 2, :half))).contains("own rows")
  expect broken_by(each("ann", "bo"), db => db.put_placement("placed", place(1, 1)))
    .contains("own rows")
}

test "a coordinator can't arrange another's row by changing the plan at the same time" {
  is_lifting = each(true, false)
  broken = broken_by("cora", db => {
    db.put_quilt("quilt", quilt_of(3, ["cora", "cora"]))
    if is_lifting { db.remove_placement("placed") } else { db.put_placement("spare", place(1, 1)) }
  })

  expect broken.contains("own rows")
}

// The sample, once Ann has placed her spare block and Bo has asked for it.
fn asked_state() -> State {
  var asked = sample_state()
  asked.placements.put("spare", place(1, 1))
  asked.blocks.put("third", block_by("ann", 2222))
  asked.put_request("quilt", bos_request())
  asked
}

fn accept_as(edit db: State, user_id: Str) {
  db.put_placement("spare", place(2, 2, :right))
  db.put_placement("placed", place(1, 1, :left))
  db.remove_request("quilt", bos_request().request)
  db.add_note("quilt", "new", user_id, hello())
}

test "another's row is changed by accepting exactly the trade that they asked for, and no more" {
  expect broken_by("ann", asked_state(), db => accept_as(edit db, "ann")) == ""
  slip = each(0..9)
  broken = broken_by("ann", asked_state(), db => {
    accept_as(edit db, "ann")
    match slip {
      0 => db.put_placement("spare", place(2, 2, :half))
      1 => db.put_placement("spare", place(2, 1, :right))
      2 => db.put_placement("placed", place(1, 1, :half))
      3 => db.remove_placement("placed")
      4 => db.put_placement("spare", place(1, 2))
      5 => db.put_placement("third", place(2, 1))
      6 => db.put_request("quilt", bos_request())
      7 => db.remove_note("quilt", "new")
      else => {
        clash = Clash { first: place(2, 1).spot, second: place(2, 2).spot, fabric: 1 }
        db.put_placement("spare", Placement { ..place(2, 2, :right), accepted: [clash] })
      }
    }
  })

  expect broken.contains("own rows")
}

test "only the one who is asked accepts a trade, and only while it's as its asker saw it" {
  other = each("bo", "cora")
  expect broken_by(other, asked_state(), db => accept_as(edit db, other)).contains("own rows")

  var before = asked_state(), from_basket = bos_request()
  from_basket.request.terms.own_was = none
  match each(0..6) {
    0 => before.remove_request("quilt", bos_request().request)
    1 => before.put_placement("spare", place(1, 1, :half))
    2 => before.put_placement("placed", place(2, 2, :half))
    3 => before.put_quilt("quilt", quilt_of(2, ["ann", "dot"]))
    4 => before.put_request("quilt", from_basket)
    else => {
      before.put_request("quilt", from_basket)
      before.put_placement("placed", place(1, 2))
    }
  }

  expect broken_by("ann", before, db => accept_as(edit db, "ann")).contains("own rows")
}

test "a request lasts until it's answered with a note, or withdrawn" {
  (user, has_note) = (each("ann", "bo", "cora", "dot"), each(false, true))
  broken = broken_by(user, asked_state(), db => {
    db.remove_request("quilt", bos_request().request)
    if has_note { db.add_note("quilt", "new", user, hello()) }
  })

  is_fine = user == "bo" or user == "cora" or (user == "ann" and has_note)
  expect if is_fine { broken == "" } else { broken.contains("a request lasts") }
}

test "a request that has lapsed is ended" {
  var before = sample_state()
  before.remove_placement("placed")
  expect broken_by("bo", before, db => db.put_request("quilt", SavedRequest {
    ..bos_request(),
    asked_id: "dot",
  })).contains("has lapsed")

  before.put_request("quilt", bos_request())
  plan = each(
    quilt_of(2, ["dot", "bo"]),
    quilt_of(2, ["ann", "dot"]),
    quilt_of(1, ["ann", "bo"]),
    quilt_of(2, ["ann"]),
  )
  expect broken_by("cora", before, db => db.put_quilt("quilt", quilt_of(3, ["ann", "bo"]))) == ""
  expect broken_by("cora", before, db => db.put_quilt("quilt", plan)).contains("has lapsed")
  expect broken_by("cora", before, db => db.remove_quilt("quilt")).contains("has lapsed")
  for id in ["spare", "placed"] {
    expect broken_by("ann", before, db => db.remove_block(id)).contains("has lapsed")
  }

  var full = full_state(false)
  full.put_request("quilt", bos_request())
  expect broken_by("cora", full, db => db.put_quilt("quilt", finished())).contains("has lapsed")
}

test "a block is only laid into a clash that was accepted" {
  (user, laid) = each(("bo", place(2, 1)), ("ann", place(1, 2)))
  clash = Clash { first: laid.spot, second: place(2, 2).spot, fabric: 1 }
  knowing = Placement { ..laid, accepted: [clash] }
  mistaken = Placement { ..laid, accepted: [Clash { ..clash, fabric: 2 }] }
  expect broken_by(user, db => db.put_placement("spare", knowing)) == ""
  expect broken_by(user, db => db.put_placement("spare", laid)).contains("was accepted")
  expect broken_by(user, db => db.put_placement("spare", mistaken)).contains("was accepted")

  // Accepting it for one block doesn't let the other be turned into it.
  var clashing = sample_state()
  clashing.placements.put("spare", knowing)
  expect broken_by("bo", clashing, db => db.put_placement("placed", place(2, 2, :half)))
    .contains("was accepted")
}

test "correcting a block's edges in another's row leaves a note on that quilt" {
  (user, corrected) = (each("ann", "cora"), block_by("ann", each(2111, 1211, 1121, 1112)))
  expect broken_by(user, db => db.put_block("spare", corrected)) == ""
  expect broken_by(user, db => db.put_block("placed", corrected)).contains("leaves a note")

  noted_on = each("quilt", "other")
  broken = broken_by(user, db => {
    db.put_block("placed", corrected)
    db.add_note(noted_on, "new", user, hello())
  })

  expect if noted_on == "quilt" { broken == "" } else { broken.contains("leaves a note") }
}

test "a placed block exists, and is upright if it must be" {
  upright = SavedBlock { maker_id: "ann", design: design_of(1111, is_upright: true) }
  var before = sample_state()
  before.blocks.put("spare", upright)
  before.placements.put("placed", place(2, 2, :half))
  expect broken_by("ann", before, db => db.put_placement("spare", place(1, 1, :left)))
    .contains("upright")
  expect broken_by("ann", before, db => db.put_block("placed", upright)).contains("upright")
  expect broken_by("ann", db => db.remove_block("placed")).contains("exists")
  expect broken_by("ann", db => db.put_placement("unknown", place(1, 1))).contains("exists")
}

test "a place holds only one block" {
  expect broken_by("bo", db => db.put_placement("spare", place(2, 2))).contains("only one block")
}

test "every placed block is inside its quilt" {
  smaller = each(quilt_of(1, ["ann", "bo"]), quilt_of(2, ["ann"]))
  expect broken_by("ann", db => db.put_placement("spare", place(1, 3))).contains("inside")
  expect broken_by("cora", db => db.put_quilt("quilt", smaller)).contains("inside")
  expect broken_by("cora", db => db.remove_quilt("quilt")).contains("inside")
}

// The sample's quilt, with its other three places filled too. Only fabric 1 meets itself.
fn full_state(has_clash: Bool) -> State {
  var full = sample_state()
  for (id, digits, spot) in [("a", 3333, place(1, 1)), ("b", 2222, place(1, 2))] {
    full.blocks.put(id, block_by("ann", digits))
    full.placements.put(id, spot)
  }

  full.blocks.put("c", block_by("ann", if has_clash { 2122 } else { 2222 }))
  full.placements.put("c", place(2, 1))
  full
}

fn finished() -> SavedQuilt {
  SavedQuilt { ..quilt_of(2, ["ann", "bo"]), is_finished: true }
}

test "a quilt is only finished when it's full, with no clashes" {
  expect broken_by("cora", full_state(false), db => db.put_quilt("quilt", finished())) == ""
  unready = each(sample_state(), full_state(true))
  expect broken_by("cora", unready, db => db.put_quilt("quilt", finished()))
    .contains("only finished")
}

fn finished_state() -> State {
  var done = full_state(false)
  done.quilts.put("quilt", finished())
  done
}

test "nothing in a finished quilt changes" {
  done = finished_state()
  expect broken_by("cora", done, db => db.put_quilt("quilt", quilt_of(2, ["ann", "bo"]))) == ""
  expect broken_by("cora", done, db => db.put_quilt("quilt", quilt_of(3, ["ann", "bo"])))
    .contains("nothing in")
  expect broken_by("bo", done, db => db.remove_placement("placed")).contains("nothing in")
  expect broken_by("ann", done, db => db.put_block("a", block_by("ann", 3331)))
    .contains("nothing in")
}

test "only a coordinator changes a fabric that's in another's block, or in a finished quilt" {
  renamed = fabric_by("ann", "Lime")
  in_middle = Design { ..design_of(1111), center: 3 }
  var before = sample_state()
  design = each(design_of(3111), design_of(1311), design_of(1131), design_of(1113), in_middle)
  before.blocks.put("bo's", SavedBlock { maker_id: "bo", design })
  expect broken_by("ann", db => db.put_fabric(1, renamed)) == ""
  expect broken_by("ann", before, db => db.put_fabric(2, renamed)) == ""
  relied_on = each(before, finished_state())
  expect broken_by("cora", relied_on, db => db.put_fabric(3, renamed)) == ""
  expect broken_by("ann", relied_on, db => db.put_fabric(3, renamed)).contains("relied on")
}

test "a finished quilt isn't added to or deleted" {
  var done = finished_state()
  done.blocks.put("spare", block_by("ann", 3333))
  expect broken_by("ann", done, db => db.put_placement("spare", place(1, 3))).contains("nothing in")
  expect broken_by("cora", done, db => db.remove_quilt("quilt")).contains("nothing in")
}
