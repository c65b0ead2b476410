// Merging on the Fabrics screen, and what it does to the pages that others have open.
import test_tabs { BrowserTab, css, role }
import server/scenarios { becomes_true, kill, start, wait }
import ../share/block { Edges }
import ../share/layout { at }
import ./blocks { choose, drawn_edges }
import ./circle { Circle, cream, indigo, merge_note, merged, navy, start_twice_listed, unmerged }
import ./main { play }
import ./merge { Merge }
import ./quilts { place, put_back }
import ./trade_picker { choose_trade }

with scenarios, test_tabs

// Goes as far as the question.
fn begin_merge(circle: Circle, from: Str = "Navy", into: Str = "Indigo") -> BrowserTab {
  tab = circle.cora.open_tab("/fabrics")
  tab.click("Merge {from}")
  choose(tab, "Merge it into", into)
  tab
}

// The press reaches the server after whatever the test does next.
fn merge_late(tab: BrowserTab) {
  tab.set_network(:late_request(1s))
  tab.click("Merge")
}

fn clash_in_row(row: Int) -> Text {
  "Indigo would meet itself in Spring, in row {row}, between columns 1 and 2."
}

fn buttons(tab: BrowserTab) -> List<Text> { tab.texts(css(".merge footer button")) }
fn warnings(tab: BrowserTab) -> List<Text> { tab.texts(css(".new-clashes li")) }

test "the coordinator sees what a merge would do, says no, and then makes it once" {
  play(() => {
    circle = start_twice_listed()
    tab = begin_merge(circle)
    expect tab.texts(css(".merge figcaption")) == ["Navy goes", "Indigo stays"]
    expect ["first", "last"].map(
      it => tab.attribute(css(".merge figure:{it}-child rect"), "fill") else ""
    ) == ["url(#fabric-{navy})", "url(#fabric-{indigo})"]
    expect tab.is_visible("3 blocks would change, with 1 new clash.")
    expect warnings(tab) == [clash_in_row(1)] and tab.is_visible("This can't be undone.")
    tab.click("Cancel")
    wait(5s)
    expect tab.count(css("dialog")) == 0 and circle.designs() == unmerged
    expect circle.notes() == []

    tab.click("Merge Navy")
    choose(tab, "Merge it into", "Indigo")
    if each(false, true) { tab.set_network(:lost_reply(1)) }
    tab.click("Merge")
    expect becomes_true(10s, () => tab.is_visible("Navy is merged into Indigo."))
    expect tab.count(css("dialog")) == 0 and not tab.has_text(css("body"), "removed")

    kill()
    start([])
    tab.reload()
    expect tab.texts(css(".fabric strong")) == ["Cream", "Gold", "Green", "Indigo", "Red"]
    expect tab.texts(css(".fabric small"))[3] == "In 4 blocks" and circle.designs() == merged
    tab.visit("/quilts/{circle.quilt}")
    expect drawn_edges(tab, place(1, 1)) == "6345" and tab.count(css(".seam")) == 1
    expect circle.notes() == [merge_note("1 new clash")]
  })
}

test "only a coordinator is offered a merge, and only into another fabric" {
  play(() => {
    circle = start_twice_listed()
    expect circle.bo.open_tab("/fabrics").count(css("[aria-label^=Merge]")) == 0
    tab = begin_merge(circle, "Cream", "Gold")
    expect tab.is_visible("1 block would change, with no new clashes.") and warnings(tab) == []
    tab.click("Merge it into")
    expect tab.texts(css("[role=option]")) == ["Gold", "Green", "Indigo", "Navy", "Red"]
    tab.click(role(:option, "Red"))
    tab.click("Merge")
    expect circle.designs() == unmerged.replace("6166 2", "6166 4")
  })
}

test "a clash that comes while she decides stops her yes, whether or not the page has heard" {
  play(() => {
    circle = start_twice_listed()
    (tab, has_heard) = (begin_merge(circle), each(false, true))
    if not has_heard { merge_late(tab) }
    circle.place(at(2, 2), "Boat")
    wait(5s)
    if has_heard { tab.click("Merge") }
    expect tab.has_text(
      css("dialog"),
      if has_heard { "changed" } else { "a clash that you weren't shown" },
    )
    expect circle.designs() == unmerged and circle.notes() == []
    expect warnings(tab) == [clash_in_row(1), clash_in_row(2)]

    tab.click("Merge")
    wait(5s)
    expect circle.designs() == merged and circle.notes() == [merge_note("2 new clashes")]
  })
}

test "a renaming while she decides stops her yes, whether or not the page has heard" {
  play(() => {
    circle = start_twice_listed()
    (tab, has_heard) = (begin_merge(circle), each(false, true))
    if not has_heard { merge_late(tab) }
    circle.change_fabric(navy, (edit it) => it.name = "Midnight")
    wait(5s)
    if has_heard { tab.click("Merge") }
    expect tab.has_text(css("dialog"), if has_heard { "changed" } else { "Navy has been changed" })
    expect circle.designs() == unmerged
    expect tab.texts(css(".merge :is(h2, figcaption)"))
      == ["Merge Midnight", "Midnight goes", "Indigo stays"]
  })
}

test "she's told if either fabric goes while she decides, and can't then say yes" {
  play(() => {
    circle = start_twice_listed()
    tab = begin_merge(circle)
    (gone, reason) = each((navy, "nothing left to merge"), (indigo, "Choose another"))
    if each(false, true) { merge_late(tab) }
    circle.merge(Merge { from: gone, into: cream })
    wait(5s)
    expect tab.has_text(css(".merge .alert"), reason) and buttons(tab) == ["Cancel"]
    expect circle.fabrics().size == 5
  })
}

test "she's told which finished quilt is in the way, until it's reopened" {
  play(() => {
    circle = start_twice_listed()
    autumn = circle.add_quilt("Autumn", [1444])
    autumn.finish()
    tab = begin_merge(circle)
    expect tab.has_text(css(".merge .alert"), "reopen Autumn first") and buttons(tab) == ["Cancel"]
    autumn.reopen()
    wait(5s)
    tab.click("Merge")
    expect autumn.notes() == [merge_note("no new clashes")]
  })
}

// ## Others' open pages

test "an offer that no longer fits goes, and a request that no longer fits is on hold" {
  play(() => {
    circle = start_twice_listed()
    (bos, anns) = (circle.open(circle.bo), circle.open(circle.ann))
    bos.click("Row 2, column 2: empty")
    bos.click("Find a trade")
    choose_trade(bos, "Heart", "as made", "Boat, as made")
    bos.click("Ask Ann")
    bos.click("Row 2, column 2: empty")
    wait(1s)
    expect bos.texts(css(".fits strong")) == ["Boat"] and anns.is_enabled("Accept")

    circle.merge()
    wait(1s)
    expect bos.count(css(".fits")) == 0 and bos.is_visible("1 block would clash here")
    expect bos.texts(css(".edges li")) == ["No Gold at the top", "No Indigo at the left"]
    expect bos.count(css(".seam")) == 1 and anns.is_disabled("Accept")
    bos.press("escape")
    for tab in [bos, anns] {
      expect tab.texts(css(".hold"))
        == ["On hold Indigo would meet itself in row 1, between columns 1 and 2."]
    }
  })
}

test "a trade that's being chosen ends if it no longer fits" {
  play(() => {
    circle = start_twice_listed()
    tab = circle.open(circle.bo)
    tab.click("Row 2, column 2: empty")
    tab.click("Find a trade")
    choose_trade(tab, "Heart", "as made", "Boat, as made")
    circle.merge()
    wait(1s)
    expect not tab.is_visible("Ask Ann") and drawn_edges(tab, place(1, 2)) == "4453"
  })
}

test "a seam that was marked as Navy is marked as Indigo, and the sewing sheet follows" {
  play(() => {
    circle = start_twice_listed()
    circle.correct("Heart", (edit it) => it.edges = Edges { ..it.edges, top: navy, left: navy })
    (tab, sheet) = (circle.open(circle.bo), circle.bo.open_tab("/quilts/{circle.quilt}/sheet"))
    expect tab.texts(css(".clashes strong")) == ["Navy"] and sheet.has_text(css("table"), "Navy")
    circle.merge()
    wait(1s)
    expect tab.texts(css(".clashes strong")) == ["Indigo"] and tab.count(css(".seam")) == 1
    expect sheet.has_text(css("table"), "Indigo") and not sheet.has_text(css("table"), "Navy")
    expect sheet.count(css(".sheet-block [fill^='url(#fabric-{indigo})']")) == 4
  })
}

test "an undo doesn't bring back a clash as another fabric's" {
  play(() => {
    circle = start_twice_listed()
    circle.correct("Heart", (edit it) => it.edges.left = navy)
    tab = circle.open(circle.ann)
    tab.click(css("{place(1, 2)} > button"))
    tab.click("Take out")
    circle.merge()
    put_back(tab, "Heart")
    expect tab.has_text(css("body"), "Indigo would now meet itself")
    expect tab.count(css(".seam")) == 0
  })
}

test "a new block that has the first fabric waits for another, and the rest of its form stays" {
  play(() => {
    circle = start_twice_listed()
    tab = circle.ann.open_tab("/blocks/new")
    choose(tab, "Top edge", "Red")
    tab.click("Use on all four edges")
    choose(tab, "Left edge", "Navy")
    choose(tab, "Fabric in the middle", "Gold")
    tab.type("Name", "Moon")
    tab.click("It has to stay upright")
    circle.merge()
    wait(1s)
    expect tab.texts(css(".fabric-picker > button")) == ["Red", "Red", "Red", "Choose…", "Gold"]
    tab.click("Add to the basket")
    expect tab.has_text(css("form"), "has just been removed. Choose another.")
    expect circle.designs() == merged

    choose(tab, "Left edge", "Indigo")
    tab.click("Add to the basket")
    expect circle.designs() == "{merged}, Moon 4443 5"
    expect circle.ann.send(Server.blocks.list())[0].block.design.is_upright
  })
}

test "a correction that was begun before a merge keeps what was typed, and doesn't undo the merge" {
  play(() => {
    circle = start_twice_listed()
    tab = circle.edit_block(circle.ann, "Boat")
    choose(tab, "Top edge", "Gold")
    circle.merge()
    wait(1s)
    tab.click("Save")  // A form stops the first press after another's change, to point it out.
    tab.click("Save")
    expect circle.designs() == merged.replace("Boat 4463", "Boat 5463")
  })
}
