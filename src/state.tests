// These tests break each rule in rules.stet on purpose. The mutations never do, so nothing else
// would notice if a rule were weakened or removed.
import ./blocks { design_of }
import ./fabrics { solid }

// Ann has added fabrics 1 to 3, and a block that's all of fabric 1. A quilt of two columns has a
// row for her, and then one for Bo.
fn sample_state() -> State {
  var sample = State {}
  for id in 1..=3 { sample.fabrics.insert(id, fabric_by("ann", "Fabric {id}")) }
  sample.blocks.insert("spare", block_by("ann", 1111))
  sample.quilts.insert("quilt", quilt_of(2, ["ann", "bo"]))
  sample
}

fn quilt_of(columns: Int, arrangers: [Str]) -> SavedQuilt {
  SavedQuilt {
    plan: Plan { name: "Spring", columns, arrangers: arrangers.map(id => some(Text(id))) },
  }
}

fn fabric_by(added_by: Str, name: Str) -> Fabric { Fabric { added_by, cloth: solid(name) } }

fn block_by(maker_id: Str, digits: Int) -> SavedBlock {
  SavedBlock { maker_id, design: design_of(digits) }
}

// Returns the name of the rule that this edit breaks, or "". Cora is the coordinator, and Mal is
// waiting to be let in.
fn broken_by(user_id: Str, before: State = sample_state(), make_edit: fn(edit State)) -> Text {
  role: Role = match user_id {
    "cora" => :coordinator
    "mal" => :waiting
    else => :member
  }

  var after = copy before, tx = saved_state.fake_tx(user_id, Moment.epoch(), role.rank())
  make_edit(edit after)
  saved_state.run_rules(before, after, edit tx)
  tx.broken_rule.map(rule => "{rule.text()}") else ""
}

test "only a coordinator can set someone else's name" {
  expect broken_by(each("ann", "cora"), db => db.put_name("ann", "Ann")) == ""
  expect broken_by("bo", db => db.put_name("ann", "Ann")).contains("someone else's name")
}

test "only members change anything" {
  expect broken_by("mal", db => db.put_fabric(4, fabric_by("mal", "New"))).contains("only members")
  expect broken_by("mal", db => db.put_block("new", block_by("mal", 1111))).contains("only members")
}

test "nobody adds anything in someone else's name" {
  expect broken_by("ann", db => db.put_fabric(4, fabric_by("ann", "New"))) == ""
  expect broken_by("ann", db => db.put_block("new", block_by("ann", 1111))) == ""
  other = each("bo", "cora")
  expect broken_by(other, db => db.put_fabric(4, fabric_by("ann", "New"))).contains("nobody adds")
  expect broken_by(other, db => db.put_block("new", block_by("ann", 1111))).contains("nobody adds")
}

test "only a coordinator can change what someone else added" {
  expect broken_by(each("ann", "cora"), db => db.remove_fabric(3)) == ""
  expect broken_by(each("ann", "cora"), db => db.remove_block("spare")) == ""
  expect broken_by("bo", db => db.remove_fabric(3)).contains("someone else added")
  expect broken_by("bo", db => db.put_fabric(3, fabric_by("bo", "Mine"))).contains("else added")
  expect broken_by("bo", db => db.put_block("spare", block_by("bo", 1111))).contains("else added")
}

test "a block's fabrics are all listed" {
  unknown = block_by("ann", each(9111, 1911, 1191, 1119))
  expect broken_by("ann", db => db.put_block("new", unknown)).contains("all listed")
  expect broken_by("ann", db => db.remove_fabric(1)).contains("all listed")
}

test "only a coordinator plans a quilt" {
  (id, all_anns) = (each("quilt", "new"), quilt_of(2, ["ann", "ann"]))
  expect broken_by("cora", db => db.put_quilt(id, all_anns)) == ""
  expect broken_by("ann", db => db.put_quilt(id, all_anns)).contains("plans a quilt")
}
