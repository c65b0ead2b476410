// What a block's form says when someone else has changed the part that's being corrected.
import calls { Edit }
import test_tabs { BrowserTab, css }
import server/scenarios { wait }
import ../share/block { Design }
import ./blocks { choose }
import ./circle { gold, green, merged, start_twice_listed, unmerged }
import ./fabrics { solid }
import ./main { play }
import ./merge { Merge }

with scenarios, test_tabs

fn changed_to(name: Str) -> Text { "This changed to “{name}” while you were editing." }

test "a correction that crosses another names the other fabric, and keeps whichever is chosen" {
  play(() => {
    circle = start_twice_listed()
    tab = circle.edit_block(circle.ann, "Boat")
    choose(tab, "Top edge", "Gold")
    was = circle.block("Boat").design
    var now = copy was
    now.edges.top = green
    _ = circle.cora.send(Server.blocks.update(circle.id("Boat"), [], Edit.of(was, now)))
    wait(1s)
    tab.click("Save")
    expect tab.has_text(css(".fabric-picker"), changed_to("Green")) and tab.is_focused("Top edge")

    (answer, name, boat) =
      each(("Use theirs", "Green", "Boat 6463"), ("Keep mine", "Gold", "Boat 5463"))
    tab.click(answer)
    expect tab.texts(css(".fabric-picker > button"))[0] == name
    tab.click("Save")
    expect circle.designs() == unmerged.replace("Boat 4463", boat) and tab.address() == "/blocks"
  })
}

test "a correction that crosses a merge names the fabric that stays" {
  play(() => {
    circle = start_twice_listed()
    tab = circle.edit_block(circle.ann, "Boat")
    choose(tab, "Fabric in the middle", "Red")
    circle.merge()
    wait(1s)
    tab.click("Save")
    expect tab.has_text(css(".fabric-picker"), changed_to("Indigo")) and circle.designs() == merged
  })
}

// ## Any part, however it's changed

const pickers: [Str] = [
  "Top edge",
  "Right edge",
  "Bottom edge",
  "Left edge",
  "Fabric in the middle",
]

fn fabric_at(edit design: Design, part: Int) -> edit Int {
  match part {
    0 => design.edges.top
    1 => design.edges.right
    2 => design.edges.bottom
    3 => design.edges.left
    else => design.center
  }
}

// Plum is added while the form is open. If the Save is already on its way, the page has heard of
// nothing, and the server refuses it.
test "no fabric is called by a number, whichever part has changed, and however" {
  play(() => {
    (part, is_merge, is_heard) = (each(0..5), each(false, true), each(true, false))
    circle = start_twice_listed()
    var boat = circle.block("Boat").design
    tab = circle.edit_block(circle.ann, "Boat")
    choose(tab, pickers[part], "Gold")
    if not is_heard {
      tab.set_network(:late_request(1s))
      tab.click("Save")
    }

    plum = circle.bo.send(Server.fabrics.add(solid("Plum")))
    if is_merge {
      circle.merge(Merge { from: fabric_at(edit boat, part), into: plum })
    } else {
      circle.correct("Boat", (edit it) => fabric_at(edit it, part) = plum)
    }

    wait(5s)
    if is_heard { tab.click("Save") }
    expect tab.texts(css(".fabric-picker"))[part].contains(changed_to("Plum"))
    expect not tab.texts(css("body"))[0].bytes.any(it => it.is_digit())
    tab.click("Use theirs")
    expect tab.texts(css(".fabric-picker > button"))[part] == "Plum"
  })
}

test "a fabric that's chosen and then merged away still has to be chosen again" {
  play(() => {
    circle = start_twice_listed()
    tab = circle.edit_block(circle.ann, "Boat")
    choose(tab, "Top edge", "Gold")
    circle.merge(Merge { from: gold, into: green })
    wait(1s)
    tab.click("Save")
    expect tab.has_text(css("form"), "has just been removed. Choose another.")
  })
}
