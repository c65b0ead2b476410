// Finishing a quilt, and what can't happen to it afterward.
import calls { Edit, ExportCall, Seen }
import test_tabs { css }
import server/scenarios { becomes_true }
import ../share/block { Design }
import ../share/layout { at }
import ./account { coordinator }
import ./arranging { Bee, placing, start_bee, taking_out }
import ./blocks { add_block, design_of }
import ./main { play }
import ./planning { Progress, plan_for }
import ./quilts

with scenarios, test_tabs

// Fills the first `count` places, each with a block of one fabric, and returns their ids.
fn fill(bee: Bee, count: Int = 6) -> List<Text> {
  var ids = List<Text>()
  for index in 0..count {
    id = add_block(bee.ann, (index + 1) * 1111)
    call = placing(bee.quilt, at(index / 3 + 1, index % 3 + 1), id)
    if index < 3 { bee.ann.send(call) } else { bee.bo.send(call) }
    ids.push(id)
  }

  ids
}

fn finishing(bee: Bee) -> ExportCall<()> {
  Server.planning.finish(bee.quilt, Seen.of(bee.ann.send(Server.quilts.one(bee.quilt)).layout))
}

fn correcting(id: Str, from: Int, to: Int) -> ExportCall<Design> {
  Server.blocks.update(id, [], Edit.of(design_of(from), design_of(to)))
}

test "a quilt isn't finished while it has a gap or a clash, or by a member" {
  play(() => {
    (bee, cora) = (start_bee(), coordinator())
    ids = fill(bee, 5)
    expect cora.send(finishing(bee)) fails e and e.message.contains("every place is filled")
    bee.bo.send(placing(bee.quilt, at(2, 3), add_block(bee.ann, 6666)))
    _ = bee.ann.send(blocks.correcting(bee.ann, ids[0], design_of(1111), design_of(1211)))
    expect cora.send(finishing(bee)) fails e and e.message.contains("no fabric meets itself")
    _ = bee.ann.send(correcting(ids[0], 1211, 1111))
    expect bee.ann.send(finishing(bee)) fails e and e.kind is :forbidden
    cora.send(finishing(bee))
  })
}

test "a coordinator doesn't finish an arrangement that they haven't seen" {
  play(() => {
    bee = start_bee()
    ids = fill(bee)
    as_seen = finishing(bee)
    bee.ann.send(taking_out(bee.quilt, at(1, 1), ids[0]))
    bee.ann.send(placing(bee.quilt, at(1, 1), add_block(bee.ann, 9999)))
    expect coordinator().send(as_seen) fails e and e.code == "changed_elsewhere"
  })
}

test "nothing in a finished quilt changes until a coordinator reopens it" {
  play(() => {
    (bee, cora, plan) = (start_bee(), coordinator(), plan_for(3, ["ann", "bo"]))
    ids = fill(bee)
    cora.send(finishing(bee))
    take_out = taking_out(bee.quilt, at(1, 1), ids[0])
    growing = Server.planning.update(bee.quilt, [], Edit.of(plan, plan_for(4, ["ann", "bo"])))
    deleting =
      Server.planning.delete(bee.quilt, Seen.of(Progress { name: "Spring", block_count: 6 }))
    expect bee.ann.send(take_out) fails e and e.message.contains("is finished")
    expect bee.ann.send(correcting(ids[0], 1111, 1211)) fails e
      and e.message.contains("is finished")
    expect cora.send(growing) fails e and e.message.contains("is finished")
    expect cora.send(deleting) fails e and e.message.contains("is finished")
    expect bee.ann.send(Server.planning.reopen(bee.quilt)) fails e and e.kind is :forbidden
    expect not bee.ann.send(Server.blocks.list()).any(listed => listed.may_change)

    cora.send(Server.planning.reopen(bee.quilt))
    bee.ann.send(take_out)
  })
}

test "a coordinator finishes a quilt, and a member's buttons go until it's reopened" {
  play(() => {
    bee = start_bee()
    _ = fill(bee)
    (office, tab) = (bee.open(coordinator()), bee.open(bee.ann))
    expect tab.is_visible("Every place is filled, with no clashes")
    expect not tab.is_visible("Finish the quilt") and not tab.is_visible("Size and rows")
    tab.click("Row 1, column 1: 1111")
    office.click("Finish the quilt")
    expect becomes_true(2s, () => tab.is_visible("Finished"))
    expect tab.count(css(".turn")) == 0 and not tab.is_visible("Take out")

    office.click("Reopen")
    expect becomes_true(2s, () => tab.is_visible("Take out"))
  })
}
