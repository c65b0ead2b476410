// What the server does about merging. merge_dialog.tests has what the coordinator sees.
import server/scenarios
import ./fabrics { solid }
import ./main { play }
import ./planning
import ./twice_listed { cream, gold, green, indigo, navy, red, start_circle, the_merge }

with scenarios

const in_row_1 = "Indigo would meet itself in Spring, in row 1, between columns 1 and 2."

test "a preview has both fabrics, the count of blocks, and each new clash on the edges as turned" {
  play(() => {
    circle = start_circle()
    shown = circle.preview()
    expect shown.decision.from == solid("Navy") and shown.decision.into == solid("Indigo")
    expect shown.block_count == 3 and shown.warnings == [in_row_1]

    circle.lay_boat()
    _ = circle.add_quilt("Autumn", [1111, 4444, 5355, 5551])
    expect circle.preview().block_count == 5
      and circle.preview().warnings == [
        in_row_1,
        "Indigo would meet itself in Spring, in row 2, between columns 1 and 2.",
        "Indigo would meet itself in Autumn, in row 1, between columns 3 and 4.",
      ]

    expect circle.preview(Merge { from: gold, into: red }).warnings == [
      "Red would meet itself in Spring, in column 2, between rows 1 and 2.",
      "Red would meet itself in Autumn, in row 1, between columns 2 and 3.",
    ]
  })
}

test "a seam that's already a clash isn't new, whichever of the two fabrics it has" {
  play(() => {
    circle = start_circle()
    circle.correct("Heart", (edit it) => it.edges.left = navy)
    expect circle.preview(each(the_merge, Merge { from: indigo, into: navy })).warnings == []
  })
}

test "a fabric that's anywhere in a finished quilt isn't merged until that's reopened" {
  play(() => {
    circle = start_circle()
    quilts = [circle.add_quilt("Autumn", [1444]), circle.add_quilt("Winter", [4444], center: navy)]
    for quilt in quilts { circle.finish(quilt) }
    expect circle.preview() fails e
      and e.message
        == "A finished quilt's blocks can't change. To merge Navy, reopen Autumn and Winter first."
    expect circle.preview(Merge { from: indigo, into: navy }).block_count == 2

    circle.cora.send(Server.planning.reopen(quilts[0]))
    expect circle.preview() fails e and e.message.ends_with("reopen Winter first.")
    circle.cora.send(Server.planning.reopen(quilts[1]))
    expect circle.preview().block_count == 5
  })
}

test "there's no preview for a member, of a fabric into itself, or of one that isn't listed" {
  play(() => {
    circle = start_circle()
    expect circle.bo.send(Server.merging.preview(Merge { from: red, into: gold })) fails e
      and e.kind is :forbidden
    (from, into, reason) =
      each((navy, navy, "into itself"), (7, navy, "nothing left"), (navy, 7, "Choose another"))
    expect circle.preview(Merge { from, into }) fails e and e.message.contains(reason)
  })
}
