// Finishing a quilt, and what can't happen to it afterward.
import calls { Edit, Seen }
import test_tabs { css }
import server/scenarios { becomes_true }
import ../share/layout { at }
import ./arranging { taking_out }
import ./blocks { add_block, design_of }
import ./circle { Circle, start_empty, start_twice_listed }
import ./main { play }
import ./planning { Progress, plan_for }

with scenarios, test_tabs

// The first `count` places each have a block of one fabric, beginning with 1111.
fn start_filled(count: Int = 6) -> Circle {
  var circle = start_empty()
  for index in 0..count {
    circle.record(copy circle.ann, design_of((index + 1) * 1111))
    circle.place(at(index / 3 + 1, index % 3 + 1), "{(index + 1) * 1111}")
  }

  circle
}

test "a quilt isn't finished while it has a gap or a clash, or by a member" {
  play(() => {
    circle = start_filled(5)
    expect circle.cora.send(circle.finishing()) fails e
      and e.message.contains("every place is filled")
    circle.place_new(at(2, 3), 6666)
    circle.correct("1111", (edit it) => it.edges.right = 2)
    expect circle.cora.send(circle.finishing()) fails e
      and e.message.contains("no fabric meets itself")
    circle.correct("1111", (edit it) => it.edges.right = 1)
    expect circle.ann.send(circle.finishing()) fails e and e.kind is :forbidden
    circle.finish()
  })
}

test "a coordinator doesn't finish an arrangement that they haven't seen" {
  play(() => {
    circle = start_filled()
    as_seen = circle.finishing()
    circle.ann.send(taking_out(circle.quilt, at(1, 1), circle.id("1111")))
    circle.place_new(at(1, 1), 9999)
    expect circle.cora.send(as_seen) fails e and e.code == "changed_elsewhere"
  })
}

test "nothing in a finished quilt changes until a coordinator reopens it" {
  play(() => {
    (circle, plan) = (start_filled(), plan_for(3, ["Ann", "Bo"]))
    circle.finish()
    take_out = taking_out(circle.quilt, at(1, 1), circle.id("1111"))
    correction =
      Server.blocks.update(circle.id("1111"), [], Edit.of(design_of(1111), design_of(1211)))
    growing = Server.planning.update(circle.quilt, [], Edit.of(plan, plan_for(4, ["Ann", "Bo"])))
    deleting =
      Server.planning.delete(circle.quilt, Seen.of(Progress { name: "Spring", block_count: 6 }))
    expect circle.ann.send(take_out) fails e and e.message.contains("is finished")
    expect circle.ann.send(correction) fails e and e.message.contains("is finished")
    expect circle.cora.send(growing) fails e and e.message.contains("is finished")
    expect circle.cora.send(deleting) fails e and e.message.contains("is finished")
    expect circle.ann.send(Server.planning.reopen(circle.quilt)) fails e and e.kind is :forbidden
    expect not circle.ann.send(Server.blocks.list()).any(listed => listed.may_change)

    circle.reopen()
    circle.ann.send(take_out)
  })
}

test "a coordinator finishes a quilt, and a member's buttons go until it's reopened" {
  play(() => {
    circle = start_filled()
    (office, tab) = (circle.open(circle.cora), circle.open(circle.ann))
    expect tab.is_visible("Every place is filled, with no clashes")
    expect not tab.is_visible("Finish the quilt") and not tab.is_visible("Size and rows")
    tab.click("Row 1, column 1: 1111")
    office.click("Finish the quilt")
    expect becomes_true(2s, () => tab.is_visible("Finished"))
    expect tab.count(css(".turn")) == 0 and not tab.is_visible("Take out")

    office.click("Reopen")
    expect becomes_true(2s, () => tab.is_visible("Take out"))
  })
}

test "a full quilt counts what's left over, and its open sewing sheet says when it's finished" {
  play(() => {
    circle = start_twice_listed()
    circle.place(at(2, 2), "Boat")
    _ = add_block(circle.ann, 1111)
    tab = circle.open(circle.bo)
    expect tab.is_visible("1 block left over.")
    tab.click("Sewing sheet")
    warning = "This quilt isn't finished, so its blocks may still move."
    expect tab.is_visible(warning) and not tab.is_visible("Finished")

    circle.finish()
    expect becomes_true(2s, () => tab.is_visible("Finished")) and not tab.is_visible(warning)
  })
}
