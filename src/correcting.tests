// Correcting a block that's in a quilt.
import test_tabs { BrowserTab, css }
import server/scenarios { wait }
import ../share/block { Design }
import ../share/layout { at }
import ./arranging { placing }
import ./blocks { choose, correcting, drawn_edges }
import ./circle { heart, star, start_one_row, start_twice_listed }
import ./main { play }
import ./notes
import ./planning { start_quilt }

with scenarios, test_tabs

const star_note = "Bo: I corrected the edges of Star, in row 1, column 2."

fn note_with(fabric: Str) -> Text {
  "{star_note} {fabric} now meets itself in row 1, between columns 1 and 2."
}

fn save_with(tab: BrowserTab, picker: Str, fabric: Str) {
  choose(tab, picker, fabric)
  tab.click("Save")
}

fn warns_of(tab: BrowserTab, fabric: Str) -> Bool {
  warning: Text = "{fabric} would meet itself in Spring, in row 1, between columns 1 and 2."
  tab.is_visible("Make 1 clash?") and tab.is_visible(warning)
}

fn say_no(tab: BrowserTab) { tab.click(css("dialog button", text: "Cancel")) }

test "a correction that would add a clash is asked about, and one that's there already isn't" {
  play(() => {
    circle = start_one_row()
    tab = circle.edit_block(circle.bo, "Star")
    save_with(tab, "Bottom edge", "Red")
    expect warns_of(tab, "Red")
    say_no(tab)
    wait(5s)
    expect circle.block("Star").design == star() and drawn_edges(tab, ".preview") == "2212"
    expect circle.notes().is_empty()

    tab.click("Save")
    tab.click("Do it anyway")
    expect circle.block("Star").design == star(2212) and tab.address() == "/blocks"
    anns = circle.open(circle.ann)
    expect anns.count(css(".seam")) == 1
    anns.click("Notes (1)")
    expect anns.texts(css(".notes :is(strong, p)")).join(": ") == note_with("Red")

    tab.click("Edit Star")
    save_with(tab, "Top edge", "Green")
    expect circle.block("Star").design == star(3212)
      and circle.notes() == [note_with("Red"), star_note]
  })
}

test "a correction is judged on the edges as turned, and only new edges leave a note" {
  play(() => {
    circle = start_one_row()
    tab = circle.edit_block(circle.bo, "Star")
    save_with(tab, "Left edge", "Red")
    expect circle.block("Star").design == star(2221) and circle.notes() == [star_note]

    tab.click("Edit Star")
    tab.type("Name", "Comet")
    save_with(tab, "Fabric in the middle", "Green")
    expect circle.block("Star").design == Design { ..star(2221), name: "Comet", center: 3 }
    expect circle.notes() == [star_note]
  })
}

test "a correction waits to be agreed to, if a neighbor changed before the page had heard" {
  play(() => {
    circle = start_one_row()
    tab = circle.edit_block(circle.bo, "Star")
    choose(tab, "Bottom edge", "Green")
    tab.set_network(:offline)
    anns = circle.edit_block(circle.ann, "Heart")
    save_with(anns, "Right edge", "Green")
    expect anns.address() == "/blocks"

    tab.click("Save")
    tab.set_network(:ok)
    wait(10s)
    expect warns_of(tab, "Green") and circle.block("Star").design == star()
    expect circle.notes().is_empty()
    tab.click("Do it anyway")
    expect circle.block("Star").design == star(2232) and circle.notes() == [note_with("Green")]
  })
}

test "a correction waits to be agreed to, if the block was placed while it was on its way" {
  play(() => {
    circle = start_one_row()
    circle.lay(at(1, 2), none)
    tab = circle.edit_block(circle.bo, "Star")
    tab.set_network(:late_request(1500ms))
    save_with(tab, "Bottom edge", "Red")
    circle.place(at(1, 2), "Star", :right)
    wait(5s)
    expect warns_of(tab, "Red") and circle.block("Star").design == star()
  })
}

test "agreeing to one clash doesn't agree to another that comes while they decide" {
  play(() => {
    circle = start_one_row()
    tab = circle.edit_block(circle.bo, "Star")
    choose(tab, "Left edge", "Green")
    save_with(tab, "Bottom edge", "Red")
    expect warns_of(tab, "Red")
    circle.lay(at(1, 2), none)
    circle.correct("Heart", (edit it) => it = heart(1311))
    circle.place(at(1, 2), "Star")
    tab.click("Do it anyway")
    expect warns_of(tab, "Green") and circle.block("Star").design == star()
    tab.click("Do it anyway")
    expect circle.block("Star").design == star(2213)
  })
}

test "agreeing to a clash doesn't undo another's correction that came while they decided" {
  play(() => {
    circle = start_one_row()
    tab = circle.edit_block(circle.bo, "Star")
    save_with(tab, "Bottom edge", "Red")
    _ = circle.cora.send(correcting(circle.cora, circle.id("Star"), star(), star(3222)))
    wait(1s)
    tab.click("Do it anyway")
    expect circle.block("Star").design == star(3222) and drawn_edges(tab, ".preview") == "3212"
    tab.click("Save")  // A form stops the first press after another's change, to point it out.
    expect tab.is_visible("This changed while you were editing.")
    tab.click("Save")
    tab.click("Do it anyway")
    expect circle.block("Star").design == star(3212)
  })
}

test "agreeing to a clash in one quilt doesn't agree to the same in another" {
  play(() => {
    (circle, other) = (start_one_row(), start_quilt(2, ["Ann"]))
    agreed = correcting(circle.bo, circle.id("Star"), star(), star(2212))
    circle.lay(at(1, 2), none)
    circle.ann.send(placing(other, at(1, 1), circle.ann.send(Server.blocks.add(heart()))))
    circle.ann.send(placing(other, at(1, 2), circle.id("Star"), :right))
    expect circle.bo.send(agreed) fails e and e.code == "new_clash"
  })
}

test "a coordinator's correction leaves a note too, which is then like any other" {
  play(() => {
    circle = start_one_row()
    _ = circle.cora.send(correcting(circle.cora, circle.id("Heart"), heart(), heart(3111)))
    expect circle.notes() == ["Coordinator: I corrected the edges of Heart, in row 1, column 1."]
    removal =
      Server.notes.remove(circle.quilt, circle.cora.send(Server.notes.list(circle.quilt))[0].id)
    expect circle.ann.send(removal) fails e and e.kind is :forbidden
    circle.cora.send(removal)
    expect circle.notes().is_empty()
  })
}

test "a correction in a row that's nobody's leaves a note, which has the block's new name" {
  play(() => {
    circle = start_twice_listed()
    circle.replan(2, ["Ann", ""])
    tab = circle.edit_block(circle.ann, "Tree")
    tab.type("Name", "Pine")
    save_with(tab, "Top edge", "Red")
    tab.click("Do it anyway")
    expect circle.notes() == [
      "Ann: I corrected the edges of Pine, in row 2, column 1. Red now meets itself in column 1, between rows 1 and 2.",
    ]
  })
}

test "a correction and its one note are saved together or not at all, whatever goes wrong" {
  set_time_limit(5m)
  play(() => {
    circle = start_one_row()
    correction = correcting(circle.bo, circle.id("Star"), star(), star(2212))
    _ = simulate(() => circle.bo.post_call(correction))
    is_saved = circle.block("Star").design == star(2212)
    expect circle.notes() == if is_saved { [note_with("Red")] } else { [] }
  })
}

test "a correction whose reply is lost is asked about once, and leaves one note" {
  play(() => {
    circle = start_one_row()
    tab = circle.edit_block(circle.bo, "Star")
    save_with(tab, "Bottom edge", "Red")
    tab.set_network(:lost_reply(1))
    tab.click("Do it anyway")
    wait(10s)
    expect tab.address() == "/blocks" and circle.notes() == [note_with("Red")]
  })
}
