import test_tabs { css }
import server/scenarios
import ../share/layout { Line, at }
import ./account { coordinator, joined, signed_in }
import ./arranging { placing, taking_out }
import ./blocks { add_block }
import ./circle { start_empty }
import ./main { play, play_with_namesake }
import ./people { id_of, invited }
import ./quilts

with scenarios, test_tabs

// Each row goes to the member with that name, or to nobody if it's "".
pub fn plan_for(columns: Line, names: [Str]) -> Plan {
  cora = coordinator()
  arrangers = names.map(name => if name.is_empty() { none } else { some(id_of(cora, name)) })
  Plan { name: "Spring", columns, arrangers }
}

pub fn start_quilt(columns: Line, names: [Str]) -> Text {
  coordinator().send(Server.planning.start(plan_for(columns, names)))
}

fn seen_with(block_count: Int) -> Seen<Progress> {
  Seen.of(Progress { name: "Spring", block_count })
}

test "a coordinator starts a quilt, and each member sees which rows are theirs" {
  play(() => {
    ((ann, _), _) = (invited("ann"), invited("bo"))
    quilt = ann.send(Server.quilts.one(start_quilt(5, ["bo", "ann", "", "ann"])))
    expect quilt.layout.grid.rows == 4 and quilt.layout.grid.columns == 5
    expect quilt.rows.map(row => row.arranger else "nobody") == ["bo", "ann", "nobody", "ann"]
    expect quilt.rows.filter(row => row.is_mine).map(row => row.number) == [2, 4]
  })
}

test "a member can't start, change or delete a quilt" {
  play(() => {
    (ann, _) = invited("ann")
    (id, plan, all_mine) = (start_quilt(2, [""]), plan_for(2, [""]), plan_for(2, ["ann"]))
    expect ann.send(Server.planning.start(plan)) fails e and e.kind is :forbidden
    expect ann.send(Server.planning.update(id, [], Edit.of(plan, all_mine))) fails e
      and e.kind is :forbidden
    expect ann.send(Server.planning.delete(id, seen_with(0))) fails e and e.kind is :forbidden
  })
}

test "a row only goes to someone in the circle, though it stays with someone who leaves" {
  play(() => {
    ((_, ann_id), _, cora) = (invited("ann"), joined("mal"), coordinator())
    cora.send(Server.people.invite("eve", "eve@example.com"))
    id = start_quilt(2, ["ann"])
    cora.send(Server.people.set_disabled(ann_id, true))

    saved = plan_for(2, ["ann"])
    for name in ["ann", "mal", "eve"] {
      expect cora.send(Server.planning.update(id, [], Edit.of(saved, plan_for(2, [
        "ann",
        name,
      ])))) fails e and e.message == "Row 2 can only be given to someone who is in the circle."
    }

    expect start_quilt(2, ["mal"]) fails e and e.kind is :invalid
    _ = cora.send(Server.planning.update(id, [], Edit.of(saved, plan_for(3, ["ann", "cora"]))))
  })
}

test "a plan that has changed isn't overwritten from a page that's behind" {
  play(() => {
    (cora, id, first) = (coordinator(), start_quilt(2, [""]), plan_for(2, [""]))
    _ = cora.send(Server.planning.update(id, [], Edit.of(first, plan_for(3, [""]))))
    expect cora.send(Server.planning.update(id, [], Edit.of(first, plan_for(2, ["cora"])))) fails e
      and e.code == "changed_elsewhere"
  })
}

test "a smaller quilt returns the blocks that are cut off, but only those that were agreed to" {
  play(() => {
    circle = start_empty()
    ids = [1234, 5678, 9999].map(digits => add_block(circle.ann, digits))
    circle.ann.send(placing(circle.quilt, at(1, 2), ids[0]))
    circle.ann.send(placing(circle.quilt, at(1, 3), ids[1]))
    circle.bo.send(placing(circle.quilt, at(2, 1), ids[2]))

    shrinking = Edit.of(plan_for(3, ["Ann", "Bo"]), plan_for(2, ["Ann"]))
    expect circle.cora.send(Server.planning.update(circle.quilt, [ids[1]], shrinking)) fails e
      and e.message.contains("the part that you're cutting off")
    expect circle.names() == "- 1234 5678 9999 - -"
    _ = circle.cora.send(Server.planning.update(circle.quilt, [ids[1], ids[2]], shrinking))
    expect circle.names() == "- 1234" and circle.basket().size == 2
  })
}

test "a row that changes hands keeps its blocks, and only its new arranger can move them" {
  play(() => {
    circle = start_empty()
    block = add_block(circle.ann, 1234)
    circle.ann.send(placing(circle.quilt, at(1, 1), block))
    handover = Edit.of(plan_for(3, ["Ann", "Bo"]), plan_for(3, ["Bo", "Bo"]))
    _ = circle.cora.send(Server.planning.update(circle.quilt, [], handover))
    expect circle.ann.send(taking_out(circle.quilt, at(1, 1), block)) fails e
      and e.kind is :forbidden
    circle.bo.send(taking_out(circle.quilt, at(1, 1), block))
  })
}

test "deleting a quilt returns its blocks, but not from a page that's behind" {
  play(() => {
    (circle, other) = (start_empty(), start_quilt(1, ["Ann"]))
    circle.place_new(at(1, 1), 1234)
    circle.ann.send(placing(other, at(1, 1), add_block(circle.ann, 5678)))
    expect circle.cora.send(Server.planning.delete(circle.quilt, seen_with(0))) fails e
      and e.code == "changed_elsewhere"

    circle.cora.send(Server.planning.delete(circle.quilt, seen_with(1)))
    expect circle.names() fails e and e.message == "That quilt has been deleted."
    expect circle.basket().map(block => block.design.name) == ["1234"]
  })
}

// ## Through the page

test "a coordinator starts a quilt, and shares out the rows that are still open" {
  play(() => {
    ((ann, _), _, _) = (invited("ann"), invited("bo"), joined("mal"))
    tab = coordinator().open_tab("/")
    expect tab.is_visible("1 person is waiting to be let in")
      and tab.is_visible("Share out the rows")
    tab.click("Start a quilt")
    tab.type("Name", "Harvest")
    tab.click("One row more")
    tab.click("One column fewer")
    tab.type("Row 2", "ann, ann@example.com")
    tab.click("Share out the open rows")
    expect tab.is_visible("This takes 15 blocks.") and tab.count(css(".place")) == 15
    tab.click("Start the quilt")

    quilt = copy ann.send(Server.quilts.list())[0]
    expect tab.address() == "/quilts/{quilt.id}" and quilt.layout.grid.columns == 3
    expect quilt.rows.map(row => row.arranger else "nobody")
      == ["Coordinator", "ann", "bo", "Coordinator", "ann"]

    home = ann.open_tab("/")
    expect home.is_visible("You arrange rows 2, 5") and home.is_visible("0 of 15 placed")
    expect home.is_visible("Arranged by Coordinator, ann, bo")
    expect not home.is_visible("Start a quilt")
  })
}

test "a half-planned quilt is kept while its coordinator lets someone in, until it's canceled" {
  play(() => {
    _ = joined("ann")
    tab = coordinator().open_tab("/quilts/new")
    tab.type("Name", "Harvest")
    tab.click("One row more")
    tab.click("People")
    tab.click("Let ann@example.com in")
    tab.back()
    expect tab.value("Name") == "Harvest" and tab.is_visible("This takes 20 blocks.")
    tab.click("Cancel")
    tab.click("Start a quilt")
    expect tab.value("Name") == "" and tab.is_visible("This takes 16 blocks.")
  })
}

test "a coordinator is told which blocks a smaller quilt would lose, and later deletes it" {
  play(() => {
    circle = start_empty()
    circle.place_new(at(1, 2), 1234)
    circle.place_new(at(1, 3), 5678)
    circle.place_new(at(2, 1), 9999)
    tab = circle.cora.open_tab("/quilts/{circle.quilt}/plan")
    tab.click("One column fewer")
    expect tab.is_visible("At this size, these go back to the basket: 5678.")
    tab.click("One row fewer")
    expect tab.is_visible("At this size, these go back to the basket: 5678, 9999.")
    expect tab.is_disabled("One row fewer")
    tab.click("Save")
    expect tab.is_visible("1 of 2 placed") and circle.names() == "- 1234"

    tab.click("Size and rows")
    tab.click("Delete this quilt")
    expect tab.has_text(css("dialog"), "1 block goes back to the basket")
    expect tab.has_text(css("dialog"), "its arrangement and notes are lost")
    tab.click("Delete it")
    expect tab.has_text(css("main"), "There's no quilt yet.")
  })
}

test "a plan that has someone who has left can be saved, with a new row that's nobody's" {
  play(() => {
    circle = start_empty()
    circle.cora.send(Server.people.set_disabled(id_of(circle.cora, "Bo"), true))
    tab = circle.cora.open_tab("/quilts/{circle.quilt}/plan")
    expect tab.count(css("option", text: "Bo (has left), bo@example.com")) == 1
    tab.click("One row more")
    tab.type("Row 1", "Nobody yet")
    tab.click("Save")
    expect tab.texts(css(".row-names .name")) == ["Nobody yet", "Bo", "Nobody yet"]
  })
}

test "a coordinator can tell apart two members who have the same name" {
  play_with_namesake("ann", () => {
    tab = coordinator().open_tab("/quilts/{start_quilt(3, ["ann", "bo"])}/plan")
    choices = tab.texts(css(".arrangers label:first-of-type option"))
    expect choices.size == 4 and Set.of(choices).size == 4
  })
}

test "whatever members call themselves, a row goes to the one whose address is chosen" {
  play_with_namesake(each("ann", " ann\u{200e}", "Coordinator"), () => {
    quilt = start_quilt(3, ["ann", "bo"])
    (tab, chosen) = (coordinator().open_tab("/quilts/{quilt}/plan"), each("ann", "bo"))
    choices = tab.texts(css(".arrangers label:first-of-type option"))
      .filter(choice => choice.contains("{chosen}@example.com"))
    expect choices.size == 1
    tab.type("Row 2", choices[0])
    tab.click("Save")
    expect signed_in("bo").send(Server.quilts.one(quilt)).rows[1].is_mine == (chosen == "bo")
  })
}
