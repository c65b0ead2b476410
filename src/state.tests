// These tests break each rule in `State.rules` on purpose. The mutations never do, so nothing else
// would notice if a rule were weakened or removed. The same works for a rule that you add.
import ./fabrics { solid }

const saved_fabric = 1
const new_fabric = 2

// Returns whether the rules let `user_id` make this edit, starting from a State in which Ann has
// one fabric.
fn is_allowed(user_id: Str, role: Role = :member, make_edit: fn(edit State)) -> Bool {
  var before = State {}
  before.fabrics.insert(saved_fabric, fabric_by("ann", "Red"))
  var after = copy before, tx = saved_state.fake_tx(user_id, Moment.epoch(), role.rank())
  make_edit(edit after)
  saved_state.run_rules(before, after, edit tx)
  tx.broken_rule is none  // It's an Error, whose text() is the rule's message, or else its name.
}

test "only a coordinator can set someone else's name" {
  expect is_allowed("ann", current => current.names.put("ann", "Ann"))
  expect not is_allowed("bo", current => current.names.put("ann", "Ann"))
  expect is_allowed("bo", :coordinator, current => current.names.put("ann", "Ann"))
}

fn fabric_by(added_by: Str, name: Str) -> Fabric { Fabric { added_by, cloth: solid(name) } }

test "nobody adds anything in someone else's name" {
  expect is_allowed("ann", current => current.fabrics.put(new_fabric, fabric_by("ann", "Blue")))
  expect not is_allowed("bo", current => current.fabrics.put(new_fabric, fabric_by("ann", "Blue")))
}

test "only members change anything" {
  expect not is_allowed(
    "bo",
    :waiting,
    current => current.fabrics.put(new_fabric, fabric_by("bo", "Blue")),
  )
}

test "only a coordinator can change what someone else added" {
  expect is_allowed("ann", current => current.fabrics.remove(saved_fabric))
  expect is_allowed("cora", :coordinator, current => current.fabrics.remove(saved_fabric))
  expect not is_allowed("bo", current => current.fabrics.remove(saved_fabric))
  expect not is_allowed("bo", current => current.fabrics.put(saved_fabric, fabric_by("bo", "Red")))
}
