// What a block's form says when someone else has changed the part that's being corrected.
import calls { Edit }
import test_tabs { BrowserTab, css }
import server/scenarios { wait }
import ./blocks { choose }
import ./main { play }
import ./twice_listed { Circle, green, merged, start_circle, unmerged }

with scenarios, test_tabs

fn edit_boat(circle: Circle) -> BrowserTab {
  circle.ann.open_tab("/blocks/{circle.id("Boat")}/edit")
}

fn changed_to(name: Str) -> Text { "This changed to “{name}” while you were editing." }

test "a correction that crosses another names the other fabric, and keeps whichever is chosen" {
  play(() => {
    circle = start_circle()
    tab = edit_boat(circle)
    choose(tab, "Top edge", "Gold")
    was = circle.cora.send(Server.blocks.to_edit(circle.id("Boat"))).block.design
    var now = copy was
    now.edges.top = green
    _ = circle.cora.send(Server.blocks.update(circle.id("Boat"), [], Edit.of(was, now)))
    wait(1s)
    tab.click("Save")
    expect tab.has_text(css(".fabric-picker"), changed_to("Green"))

    (answer, name, boat) =
      each(("Use theirs", "Green", "Boat 6463"), ("Keep mine", "Gold", "Boat 5463"))
    tab.click(answer)
    expect tab.texts(css(".fabric-picker > button"))[0] == name
    tab.click("Save")
    expect circle.blocks() == unmerged.replace("Boat 4463", boat) and tab.address() == "/blocks"
  })
}

test "a correction that crosses a merge names the fabric that stays" {
  play(() => {
    circle = start_circle()
    tab = edit_boat(circle)
    choose(tab, "Fabric in the middle", "Red")
    circle.merge()
    wait(1s)
    tab.click("Save")
    expect tab.has_text(css(".fabric-picker"), changed_to("Indigo")) and circle.blocks() == merged
  })
}
