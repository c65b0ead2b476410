// What the server does about merging. merge_dialog.tests has what the coordinator sees.
import colors
import tasks
import server/scenarios { kill, start }
import ../share/layout { at }
import ./arranging { placing, taking_out }
import ./blocks { design_of }
import ./circle {
  Circle, cream, gold, indigo, merge_note, merged, navy, red, start_twice_listed, unmerged,
}
import ./fabrics { solid }
import ./main { play }
import ./notes
import ./people { invited }

with scenarios

const in_row_1 = "Indigo would meet itself in Spring, in row 1, between columns 1 and 2."

test "a preview has both fabrics, the count of blocks, and each new clash on the edges as turned" {
  play(() => {
    circle = start_twice_listed()
    shown = circle.preview()
    expect shown.decision.from == solid("Navy") and shown.decision.into == solid("Indigo")
    expect shown.block_count == 3 and shown.warnings == [in_row_1]

    circle.place(at(2, 2), "Boat")
    _ = circle.add_quilt("Autumn", [1111, 4444, 5355, 5551])
    expect circle.preview().block_count == 5
      and circle.preview().warnings == [
        in_row_1,
        "Indigo would meet itself in Spring, in row 2, between columns 1 and 2.",
        "Indigo would meet itself in Autumn, in row 1, between columns 3 and 4.",
      ]

    expect circle.preview(Merge { from: gold, into: red }).warnings == [
      "Red would meet itself in Spring, in column 2, between rows 1 and 2.",
      "Red would meet itself in Autumn, in row 1, between columns 2 and 3.",
    ]
  })
}

test "a seam that's already a clash isn't new, whichever of the two fabrics it has" {
  play(() => {
    circle = start_twice_listed()
    circle.correct("Heart", (edit it) => it.edges.left = navy)
    expect circle.preview(Merge { from: indigo, into: navy }).warnings == []
    expect circle.preview().block_count == 4 and circle.preview().warnings == []

    circle.merge()
    expect circle.layout().clashes()
      == [Clash { first: at(1, 1), second: at(1, 2), fabric: indigo }]
    expect circle.notes() == [merge_note("no new clashes")]
  })
}

test "a fabric that's anywhere in a finished quilt isn't merged until that's reopened" {
  play(() => {
    circle = start_twice_listed()
    autumn = circle.add_quilt("Autumn", [1444])
    winter = circle.add_quilt("Winter", [4444], center: navy)
    early_yes = circle.agreeing()
    autumn.finish()
    winter.finish()
    expect circle.preview() fails e
      and e.message
        == "A finished quilt's blocks can't change. To merge Navy, reopen Autumn and Winter first."
    circle.merge(Merge { from: cream, into: red })  // The second fabric may be in one.

    autumn.reopen()
    expect circle.cora.send(early_yes) fails e and e.message.ends_with("reopen Winter first.")
    expect circle.fabrics()[0] == "Navy 5" and circle.notes() == []
    winter.reopen()
    circle.cora.send(early_yes)
    expect circle.fabrics()[0] == "Indigo 6"
  })
}

test "there's no preview for a member, of a fabric into itself, or of one that isn't listed" {
  play(() => {
    circle = start_twice_listed()
    expect circle.bo.send(Server.merging.preview(Merge { from: red, into: gold })) fails e
      and e.kind is :forbidden
    (from, into, reason) =
      each((navy, navy, "into itself"), (7, navy, "nothing left"), (navy, 7, "Choose another"))
    expect circle.preview(Merge { from, into }) fails e and e.message.contains(reason)
  })
}

test "a member can't merge even their own fabrics, and nobody can merge one into itself" {
  play(() => {
    circle = start_twice_listed()
    expect circle.bo.send(circle.agreeing(Merge { from: red, into: gold })) fails e
      and e.kind is :forbidden

    shown = circle.preview().decision
    itself = Decision { ..shown, merge: Merge { from: navy, into: navy }, into: shown.from }
    expect circle.cora.send(Server.merging.confirm(Seen.of(itself))) fails e
      and e.message == "A fabric can't be merged into itself. Choose another."
    expect circle.designs() == unmerged and circle.fabrics().size == 6
  })
}

test "a merge changes just that fabric of each block, frees its name, and keeps the second as it was" {
  play(() => {
    (circle, dotted) = (start_twice_listed(), Cloth { ..solid("Indigo"), print: :dots })
    circle.change_fabric(indigo, (edit it) => it.print = :dots)
    circle.merge()
    expect circle.designs() == merged and circle.notes() == [merge_note("1 new clash")]
    expect circle.bo.send(Server.fabrics.list())[1].cloth == dotted
    blocks = circle.ann.send(Server.blocks.list())
    expect blocks.all(it => it.is_mine)
    expect blocks.map(it => it.block.design.is_upright) == [true, true, true, false]
    pieces = circle.layout().pieces
    expect pieces.map((spot, it) => (spot, it.block.design.name, it.turn))
      == [(at(1, 1), "Star", :right), (at(1, 2), "Heart", :as_made), (at(2, 1), "Tree", :as_made)]

    _ = circle.ann.send(Server.fabrics.add(solid("Navy")))
    expect circle.fabrics() == ["Cream 1", "Indigo 4", "Red 3", "Gold 2", "Green 3", "Navy 0"]

    // Indigo is still Bo's, so it's Ann who is refused as not its adder.
    removal = Server.fabrics.remove(indigo, Seen.of(dotted))
    expect circle.ann.send(removal) fails e and e.kind is :forbidden
    expect circle.bo.send(removal) fails e and e.message.contains("is in 4 blocks")
  })
}

test "each quilt in which an edge changes gets one note, which counts its own new clashes" {
  play(() => {
    circle = start_twice_listed()
    others = [
      circle.add_quilt("Two clashes", [1111, 3333, 1111]),
      circle.add_quilt("Just an edge", [4414, 5555]),
      circle.add_quilt("Just a middle", [4444], center: navy),
      circle.add_quilt("Just Indigo", [3333]),
    ]

    circle.merge()
    expect circle.notes() == [merge_note("1 new clash")]
    expect others.map(it => it.notes())
      == [[merge_note("2 new clashes")], [merge_note("no new clashes")], [], []]

    note = circle.cora.send(Server.notes.list(circle.quilt))[0].id
    circle.cora.send(Server.notes.remove(circle.quilt, note))
    expect circle.notes() == []
  })
}

test "a fabric that's only in middles, or in no block, is merged with no note" {
  play(() => {
    circle = start_twice_listed()
    circle.merge(Merge { from: cream, into: gold })
    circle.merge(Merge { from: circle.bo.send(Server.fabrics.add(solid("Scrap"))), into: red })
    expect circle.designs() == unmerged.replace("6166 2", "6166 5")
    expect circle.fabrics() == ["Navy 3", "Indigo 2", "Red 3", "Gold 3", "Green 3"]
    expect circle.notes() == []
  })
}

// ## What changes while the coordinator decides

test "a yes saves nothing once either fabric has been changed or removed" {
  play(() => {
    circle = start_twice_listed()
    (yes, (id, name)) = (circle.agreeing(), each((navy, "Navy"), (indigo, "Indigo")))
    change = each(0..5)
    match change {
      0 => circle.change_fabric(id, (edit it) => it.name = "Midnight")
      1 => circle.change_fabric(id, (edit it) => it.color = colors.rgb(0, 0, 90))
      2 => circle.change_fabric(id, (edit it) => it.print = :dots)
      3 => circle.change_fabric(id, (edit it) => it.ink = colors.rgb(0, 0, 90))
      else => {
        circle.merge(Merge { from: id, into: cream })
        _ = circle.ann.send(Server.fabrics.add(solid(name)))  // It's alike, but it's another.
      }
    }

    before = (circle.designs(), circle.fabrics(), circle.notes())
    reason: Text = if change < 4 { "{name} has been changed" } else { "has been removed" }
    expect circle.cora.send(yes) fails e and e.message.contains(reason)
    expect (circle.designs(), circle.fabrics(), circle.notes()) == before
  })
}

test "a yes to one clash isn't a yes to the same seam of another quilt" {
  play(() => {
    circle = start_twice_listed()
    yes = circle.agreeing()
    circle.ann.send(taking_out(circle.quilt, at(1, 2), circle.id("Heart")))
    _ = circle.add_quilt("Autumn", [1111, 3333])
    expect circle.cora.send(yes) fails e and e.message.contains("a clash that you weren't shown")
  })
}

test "a yes still counts if a clash has gone or a block has come, and the note has the true count" {
  play(() => {
    circle = start_twice_listed()
    yes = circle.agreeing()
    circle.ann.send(taking_out(circle.quilt, at(1, 2), circle.id("Heart")))
    _ = circle.bo.send(Server.blocks.add(design_of(1111)))
    circle.cora.send(yes)
    expect circle.designs() == "{merged}, 1111 3333 3"
    expect circle.notes() == [merge_note("no new clashes")]
  })
}

test "two coordinators merge the pair in opposite ways at once, and just one succeeds" {
  play(() => {
    (circle, (dot, dot_id)) = (start_twice_listed(), invited("Dot"))
    circle.cora.send(Server.people.set_role(dot_id, :coordinator))
    moves = [
      (copy circle.cora, circle.agreeing()),
      (dot, circle.agreeing(Merge { from: indigo, into: navy })),
    ]

    replies = simulate(only: [], () => tasks.map_index(2, i => moves[i].0.post_call(moves[i].1)))
    expect replies.count(reply => reply.status() == 200) == 1
    expect replies.count(reply => reply.contains("has been removed")) == 1
    left = if replies[0].status() == 200 { "Indigo 4" } else { "Navy 4" }
    expect circle.fabrics().size == 5 and circle.fabrics().has(left)
    expect circle.notes().size == 1
  })
}

test "a merge that crosses a placing and a new block leaves no surprise clash or unlisted fabric" {
  play(() => {
    circle = start_twice_listed()
    (yes, laying) = (circle.agreeing(), placing(circle.quilt, at(2, 2), circle.id("Boat")))
    [is_merged, is_laid, is_added] = simulate(only: [], () => tasks.map_index(3, i => match i {
      0 => circle.cora.post_call(yes).status() == 200
      1 => circle.bo.post_call(laying).status() == 200
      else => circle.ann.post_call(Server.blocks.add(design_of(1444))).status() == 200
    })) else panic("there are three")

    // Each would make a clash that its sender wasn't told of, once the other is saved.
    expect is_merged != is_laid and (is_merged or is_added)
    (first, last) = if is_merged { (merged, ", 1444 3444 3") } else { (unmerged, ", 1444 1444 1") }
    expect circle.designs() == "{first}{if is_added { last } else { "" }}"
  })
}

// The blocks, the count of fabrics, and the notes on both quilts.
fn outcome(circle: Circle, other: Circle) -> (Text, Int, List<Text>) {
  (circle.designs(), circle.fabrics().size, circle.notes() + other.notes())
}

test "a merge and its notes are saved whole or not at all, and once, whatever goes wrong" {
  set_time_limit(5m)
  play(() => {
    circle = start_twice_listed()
    (autumn, yes) = (circle.add_quilt("Autumn", [1444]), circle.agreeing())
    same_call = circle.cora.with_header("idempotency-key", "first")
    _ = simulate(() => same_call.post_call(yes))
    whole: (Text, Int, List<Text>) =
      ("{merged}, 1444 3444 4", 5, [merge_note("1 new clash"), merge_note("no new clashes")])
    saved = outcome(circle, autumn)
    expect saved == whole or saved == ("{unmerged}, 1444 1444 4", 6, [])

    same_call.send(yes)
    kill()
    start([])
    expect outcome(circle, autumn) == whole
  })
}
