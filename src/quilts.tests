// The screen where a quilt is arranged, read back as a member would see it.
import test_tabs { BrowserTab, css }
import server/scenarios { becomes_true, wait }
import ../share/layout { at }
import ./arranging { placing }
import ./blocks { add_block, drawn_edges }
import ./circle { gold, start_empty, start_twice_listed }
import ./main { play }
import ./planning { start_quilt }
import ./sample { sample_circle }

with scenarios, test_tabs

pub fn place(row: Int, column: Int) -> Text { `[data-place="` + "{row},{column}" + `"]` }

// Presses the Undo that's offered for this block.
pub fn put_back(tab: BrowserTab, name: Str) {
  index = tab.texts(css("[data-kind]")).find_where(toast => toast.starts_with(name))
    else panic("no undo is offered for {name}")
  tab.click(css("[data-kind]:nth-child({index + 1}) button", showing: "Undo"))
}

// The label of each turn that's offered in a list.
fn offered(tab: BrowserTab, list: Str) -> List<Text> {
  var labels = List<Text>()
  for index, name in tab.texts(css("{list} strong")) {
    for turn in tab.texts(css("{list} > li:nth-child({index + 1}) .turn")) {
      labels.push("{name} {turn}")
    }
  }

  labels
}

test "an empty place lists the unused blocks and turns that fit, and one is placed as shown" {
  play(() => {
    circle = start_empty()
    circle.place_new(at(1, 2), 1234, :right)  // 2 is below.
    circle.place_new(at(2, 1), 9599)          // 5 is on the right.
    _ = [2675, 2222].map(digits => add_block(circle.ann, digits))
    _ = [7777, 2777].map(digits => add_block(circle.ann, digits, is_upright: true))
    tab = circle.open(circle.bo)
    expect tab.texts(css(".row-names .name")) == ["Ann", "You"]
    expect tab.is_visible("4 blocks for 4 empty places.")
    expect tab.count(css(".basket li")) == 4
      and drawn_edges(tab, ".basket li:first-child") == "2675"

    tab.click("Row 2, column 2: empty")
    expect tab.texts(css(".edges li")) == ["No Blue at the top", "No Plum at the left"]
    expect tab.is_visible("2 blocks fit here")
    expect offered(tab, ".fits")
      == ["2675 turned right", "2675 upside down", "2675 turned left", "7777 as made"]
    expect drawn_edges(tab, `.turn[aria-label="2675, upside down"]`) == "7526"
    tab.click("2 blocks would clash here")
    expect offered(tab, ".misfits").filter(it => it.starts_with("2777")) == ["2777 as made"]

    tab.hover("2675, turned left")
    expect drawn_edges(tab, place(2, 2)) == "6752" and circle.names() == "- 1234 - 9599 - -"
    tab.click("2675, turned right")
    expect drawn_edges(tab, place(2, 2)) == "5267" and circle.names() == "- 1234 - 9599 2675 -"
    expect tab.attribute(css("{place(2, 2)} .motif"), "transform") == "rotate(90 50 50)"
    expect tab.is_visible("3 of 6 placed") and tab.is_visible("No clashes")
  })
}

test "a member sees what would fit in another's row, but can't place it" {
  play(() => {
    circle = start_empty()
    _ = add_block(circle.ann, 1234)
    tab = circle.open(circle.bo)
    expect tab.has_text(css(".panel"), "The circle needs to make 5 more.")
    tab.click("Row 1, column 1: empty")
    expect tab.is_visible("Ann arranges this row.") and tab.is_disabled("1234, as made")
  })
}

test "a clash is made only after a question, and is marked on its own seam for everyone" {
  play(() => {
    circle = start_empty()
    circle.place_new(at(1, 2), 1234)
    circle.place_new(at(2, 3), 8885)
    _ = add_block(circle.ann, 3567, is_upright: true)
    (tab, anns) = (circle.open(circle.bo), circle.open(circle.ann))
    tab.click("Row 2, column 2: empty")
    expect tab.has_text(css(".panel"), "Nothing in the basket fits here.")
    tab.click("1 block would clash here")
    tab.click("3567, as made")
    expect tab.has_text(css("dialog"), "Gold would meet itself in column 2, between rows 1 and 2.")
    tab.click("Cancel")
    expect circle.names() == "- 1234 - - - 8885"

    tab.click("3567, as made")
    tab.click("Do it anyway")
    expect becomes_true(2s, () => anns.is_visible("2 clashes"))
    expect anns.count(css(".seam")) == 2
    expect anns.count(css("{place(1, 2)} .seam:not(.beside)")) == 1
    expect anns.count(css("{place(2, 2)} .seam.beside")) == 1
    expect anns.texts(css(".clashes li"))
      == ["Gold in column 2, between rows 1 and 2", "Plum in row 2, between columns 2 and 3"]
  })
}

test "clashes are listed in reading order, and pressing one selects its second place" {
  play(() => {
    circle = start_twice_listed()
    circle.lay(at(1, 1), "Star", :left)
    circle.correct("Heart", (edit it) => it.edges.left = gold)
    tab = circle.open(circle.bo)
    expect tab.texts(css(".clashes li"))
      == ["Gold in row 1, between columns 1 and 2", "Green in column 1, between rows 1 and 2"]
    tab.click(css(".clashes li:nth-child(2) button"))
    expect tab.texts(css(".place-panel h2")) == ["Row 2, column 1"]
  })
}

test "a block that someone else takes leaves the list, and isn't drawn twice" {
  play(() => {
    circle = start_empty()
    block = add_block(circle.ann, 1234)
    tab = circle.open(circle.bo)
    tab.click("Row 2, column 3: empty")
    tab.hover("1234, as made")
    circle.ann.send(placing(circle.quilt, at(1, 1), block))
    expect becomes_true(2s, () => tab.has_text(css(".panel"), "The basket is empty."))
    expect tab.count(css(".wall .block-art")) == 1
  })
}

test "a member who picks a block just too late is told where it went" {
  play(() => {
    circle = start_empty()
    block = add_block(circle.ann, 1234)
    tab = circle.open(circle.bo)
    tab.click("Row 2, column 3: empty")
    tab.set_network(:late_request(5s))
    tab.click("1234, as made")
    circle.ann.send(placing(circle.quilt, at(1, 1), block))
    wait(6s)
    expect tab.has_text(css("body"), "1234 has just been taken. It's in row 1 of Spring.")
    expect circle.names() == "1234 - - - - -"
  })
}

test "a block whose reply is lost is placed once, with no complaint" {
  play(() => {
    circle = start_empty()
    _ = add_block(circle.ann, 1234)
    tab = circle.open(circle.bo)
    tab.click("Row 2, column 3: empty")
    tab.set_network(:lost_reply(1))
    tab.click("1234, as made")
    wait(10s)
    expect tab.is_visible("Row 2, column 3: 1234") and not tab.has_text(css("body"), "been taken")
  })
}

test "a placed block shows its edges as it lies, and turning it mends a clash" {
  play(() => {
    circle = start_empty()
    circle.place_new(at(1, 1), 1234)
    circle.place_new(at(2, 1), 5637)
    tab = circle.open(circle.bo)
    tab.click("Row 2, column 1: 5637")
    expect tab.texts(css(".turns > li > span")) == ["Fits", "Fits", "Clashes", "Fits"]
    tab.click("Lay it upside down")
    tab.click("Do it anyway")
    expect tab.is_visible("1 clash") and tab.is_visible("It lies upside down.")
    expect tab.texts(css(".edges span"))
      == ["Top: Gold", "Clashes", "Right: Pink", "Bottom: Plum", "Left: Gray"]

    tab.click("Lay it turned left")
    expect tab.is_visible("No clashes") and drawn_edges(tab, place(2, 1)) == "6375"
    expect drawn_edges(tab, ".piece") == "6375"
  })
}

test "an upright block has no turns, and another's block has no buttons" {
  play(() => {
    circle = start_empty()
    circle.place_new(at(1, 1), 1234)
    circle.bo.send(placing(circle.quilt, at(2, 1), add_block(circle.ann, 5678, is_upright: true)))
    tab = circle.open(circle.bo)
    tab.click("Row 2, column 1: 5678")
    expect tab.count(css(".turn")) == 0 and tab.is_visible("Take out")
    tab.click("Row 1, column 1: 1234")
    expect tab.count(css(".turn")) == 0 and not tab.is_visible("Take out")
  })
}

test "a member moves and swaps blocks, but only within their own rows" {
  play(() => {
    circle = start_empty()
    circle.place_new(at(2, 1), 1234, :right)
    circle.place_new(at(2, 2), 5678)
    tab = circle.open(circle.bo)
    tab.click("Row 2, column 1: 1234")
    tab.click("Move or swap")
    tab.click("Row 1, column 1: empty")
    expect tab.is_visible("Row 1 isn't yours to arrange.")
    tab.click("Row 2, column 2: 5678")
    expect circle.names() == "- - - 5678 1234 -"

    tab.click("Move or swap")
    tab.click("Row 2, column 3: empty")
    expect circle.names() == "- - - 5678 - 1234" and drawn_edges(tab, place(2, 3)) == "4123"
  })
}

test "once a move is called off, choosing another place only selects it" {
  play(() => {
    circle = start_twice_listed()
    (tab, before) = (circle.open(circle.ann), circle.layout())
    for label in ["Row 1, column 1: Star", "Move or swap", "Leave it here"] { tab.click(label) }
    tab.click("Row 1, column 2: Heart")
    expect tab.texts(css(".place-panel h2")) == ["Row 1, column 2"] and circle.layout() == before
  })
}

test "a block that's taken out can be put back, unless someone else has taken it" {
  play(() => {
    circle = start_empty()
    block = add_block(circle.ann, 1234)
    circle.bo.send(placing(circle.quilt, at(2, 1), block, :half))
    tab = circle.open(circle.bo)
    tab.click("Row 2, column 1: 1234")
    tab.click("Take out")
    expect circle.names() == "- - - - - -"
    tab.click("Undo")
    expect drawn_edges(tab, place(2, 1)) == "3412"

    wait(1s)
    tab.click("Take out")
    circle.ann.send(placing(circle.quilt, at(1, 3), block))
    wait(1s)
    tab.click("Undo")
    expect tab.has_text(css("body"), "1234 has just been taken.")
    expect circle.names() == "- - 1234 - - -"
  })
}

test "a suggestion fills just the member's own places, and is saved only when it's kept" {
  play(() => {
    circle = start_empty()
    circle.place_new(at(2, 2), 5555)
    _ = [1234, 5511].map(digits => add_block(circle.ann, digits))
    _ = add_block(circle.ann, 6565, is_upright: true)  // This fits on neither side of the first.
    tab = circle.open(circle.bo)
    expect tab.has_text(css(".my-rows"), "You have 2 places to fill.")
    tab.click("Suggest blocks")
    expect tab.count(css(".previewed")) == 2 and circle.names() == "- - - - 5555 -"

    previewed = [1, 3].map(column => drawn_edges(tab, place(2, column)))
    tab.click("Keep these")
    expect ["- - - 1234 5555 5511", "- - - 5511 5555 1234"].has(circle.names())
    expect [1, 3].map(column => drawn_edges(tab, place(2, column))) == previewed
    expect tab.count(css(".previewed")) == 0 and tab.is_visible("No clashes")

    circle.place_new(at(1, 1), 9999)
    wait(2s)
    tab.click("Empty my rows")
    tab.click("Empty them")
    expect circle.names() == "9999 - - - - -"
  })
}

test "three members fill a whole quilt from suggestions" {
  play(() => {
    members = sample_circle()
    quilt = start_quilt(5, ["Ann", "Bea", "Dot", "Ann"])
    for member in members {
      tab = member.open_tab("/quilts/{quilt}")
      tab.click("Suggest blocks")
      tab.click("Keep these")
      expect tab.has_text(css(".my-rows"), "All of your places are filled.")
    }

    expect members[0].open_tab("/").texts(css(".standing span"))
      == ["20 of 20 placed", "No clashes"]
  })
}

test "the sewing sheet has each block's place, turn and top edge, in reading order" {
  play(() => {
    circle = start_empty()
    tab = circle.open(circle.ann)
    tab.click("Sewing sheet")
    expect tab.is_visible("No blocks have been placed yet.")
    circle.place_new(at(2, 1), 1234, :right)
    circle.ann.send(placing(circle.quilt, at(1, 3), add_block(circle.bo, 5678), :half))
    circle.ann.send(placing(circle.quilt, at(1, 2), add_block(circle.bo, 9111)))
    tab.reload()
    expect tab.texts(css("tbody td"))
        .filter(cell => not cell.is_empty())
        .chunks(6)
        .map(it => it.join("|"))
      == [
        "9111|1|2|as made|Brown|Bo",
        "5678|1|3|upside down|Pink|Bo",
        "1234|2|1|turned right|Green|Ann",
      ]
    expect drawn_edges(tab, place(1, 3)) == "7856"
    expect drawn_edges(tab, `tbody tr[aria-rowindex="3"]`) == "7856"

    tab.visit("/")
    expect ["value", "max"].map(name => tab.attribute(css("progress"), name) else "") == ["3", "6"]
  })
}

// On the screen, the table only draws the rows that are in view.
test "the largest quilt's sewing sheet prints all of its blocks" {
  set_time_limit(5m)
  play(() => {
    circle = start_empty()
    quilt = start_quilt(12, List.filled(12, "Ann"))
    for spot in circle.ann.send(Server.quilts.one(quilt)).layout.grid.spots() {
      circle.ann.send(placing(quilt, spot, add_block(circle.ann, 1234)))
    }

    tab = circle.ann.open_tab("/quilts/{quilt}/sheet")
    tab.set_printing(true)
    expect tab.count(css(".sheet-block")) == 144
  })
}

test "the keys select, turn and take out, but leave alone what the buttons would" {
  play(() => {
    circle = start_empty()
    circle.place_new(at(1, 1), 1234)
    circle.place_new(at(2, 1), 5678, :left)
    circle.bo.send(placing(circle.quilt, at(2, 2), add_block(circle.ann, 9991, is_upright: true)))
    tab = circle.open(circle.bo)
    tab.click("Row 1, column 1: 1234")
    for key in ["r", "delete", "down", "down", "r"] { tab.press(key) }
    expect drawn_edges(tab, place(1, 1)) == "1234" and drawn_edges(tab, place(2, 1)) == "5678"
    expect tab.is_focused("Row 2, column 1: 5678")

    for key in ["right", "r"] { tab.press(key) }
    expect tab.is_visible("9991 has to stay upright.")
    for key in ["delete", "escape"] { tab.press(key) }
    expect circle.names() == "1234 - - 5678 - -" and tab.is_visible("Your rows")
  })
}

test "a suggestion says how much it fills, and drops a block that someone else takes" {
  play(() => {
    circle = start_empty()
    ids = [1111, 2222].map(digits => add_block(circle.ann, digits))
    tab = circle.open(circle.bo)
    tab.click("Suggest blocks")
    expect tab.has_text(css(".my-rows"), "This fills 2 of your 3 empty places")
    circle.ann.send(placing(circle.quilt, at(1, 1), ids[0]))
    expect becomes_true(2s, () => tab.has_text(css(".my-rows"), "This fills 1 of your 3"))
    expect tab.count(css(".wall .block-art")) == 2
  })
}

test "an open panel follows the coordinator, who gives its row away and then cuts it off" {
  play(() => {
    circle = start_empty()
    _ = add_block(circle.ann, 1234)
    tab = circle.open(circle.bo)
    tab.click("Row 2, column 3: empty")
    circle.replan(3, ["Ann", ""])
    expect becomes_true(2s, () => tab.is_disabled("1234, as made"))
    expect tab.is_visible("The coordinator hasn't given this row to anyone yet.")

    circle.replan(2, ["Ann", ""])
    expect becomes_true(2s, () => tab.is_visible("0 of 4 placed"))
    expect tab.has_text(css(".my-rows"), "None of these rows is yours")
  })
}

test "a suggestion drops the places that the coordinator cuts off" {
  play(() => {
    circle = start_empty()
    _ = [1111, 2222, 3333].map(digits => add_block(circle.ann, digits))
    tab = circle.open(circle.bo)
    tab.click("Suggest blocks")
    circle.replan(2, ["Ann", "Bo"])
    expect becomes_true(2s, () => tab.is_visible("0 of 4 placed"))
    expect tab.texts(css(".my-rows [role=status]"))[0].starts_with("This fills all of your places")
  })
}

test "a clash that's already marked isn't asked about again, by a turn or an undo" {
  play(() => {
    circle = start_empty()
    circle.place_new(at(1, 1), 1234)
    circle.place_new(at(2, 1), 5633)
    tab = circle.open(circle.bo)
    tab.click("Row 2, column 1: 5633")
    tab.click("Lay it turned right")
    tab.click("Do it anyway")
    tab.click("Lay it upside down")
    expect tab.is_visible("1 clash") and tab.is_visible("It lies upside down.")
    tab.click("Take out")
    tab.click("Undo")
    expect tab.is_visible("1 clash") and circle.names() == "1234 - - 5633 - -"
  })
}

test "an undo doesn't put a block back beside a new neighbor that it would clash with" {
  play(() => {
    circle = start_empty()
    circle.place_new(at(2, 1), 3567)
    tab = circle.open(circle.bo)
    tab.click("Row 2, column 1: 3567")
    tab.click("Take out")
    circle.place_new(at(1, 1), 1234)
    wait(1s)
    tab.click("Undo")
    expect tab.has_text(css("body"), "Gold would now meet itself")
    expect circle.names() == "1234 - - - - -"
  })
}

test "a yes doesn't cover a clash that comes up while the question is open" {
  play(() => {
    circle = start_empty()
    circle.place_new(at(2, 3), 8885)
    _ = add_block(circle.ann, 3567, is_upright: true)
    tab = circle.open(circle.bo)
    tab.click("Row 2, column 2: empty")
    tab.click("1 block would clash here")
    tab.click("3567, as made")
    circle.place_new(at(1, 2), 1234)
    wait(2s)
    tab.click("Do it anyway")
    expect tab.has_text(css("body"), "Gold would now meet itself")
    expect circle.names() == "- 1234 - - - 8885"
  })
}

test "a block that was being previewed doesn't hide the one that someone else puts there" {
  play(() => {
    circle = start_empty()
    (_, anns) = (add_block(circle.ann, 1234), add_block(circle.ann, 5678))
    tab = circle.open(circle.bo)
    tab.click("Row 1, column 1: empty")
    tab.hover("1234, as made")
    circle.ann.send(placing(circle.quilt, at(1, 1), anns))
    expect becomes_true(2s, () => tab.is_visible("Row 1, column 1: 5678"))
    expect drawn_edges(tab, place(1, 1)) == "5678"
  })
}

test "a block is drawn as a key has left it, though a turn was being previewed" {
  play(() => {
    circle = start_empty()
    circle.place_new(at(2, 1), 1234)
    tab = circle.open(circle.bo)
    tab.click("Row 2, column 1: 1234")
    tab.focus("Lay it as made")
    tab.press("r")
    expect drawn_edges(tab, place(2, 1)) == "4123"
    tab.hover("Lay it upside down")
    tab.press("delete")
    expect tab.count(css(".wall .block-art")) == 0
  })
}

test "a move ends when its block is taken out, so the next place that's chosen is left alone" {
  play(() => {
    circle = start_empty()
    circle.place_new(at(2, 1), 1234)
    circle.place_new(at(2, 3), 5678)
    tab = circle.open(circle.bo)
    tab.click("Row 2, column 1: 1234")
    tab.click("Move or swap")
    tab.press("delete")
    tab.click("Row 2, column 3: 5678")
    expect circle.names() == "- - - - - 5678"
  })
}

test "an arrow key counts while a turn or a move is still being saved" {
  play(() => {
    circle = start_empty()
    circle.place_new(at(2, 1), 1234)
    circle.place_new(at(2, 2), 5678)
    tab = circle.open(circle.bo)
    tab.click("Row 2, column 1: 1234")
    tab.set_network(:late_request(1s))
    is_turning = each(true, false)
    if is_turning {
      tab.press("r")
    } else {
      tab.click("Move or swap")
      tab.click("Row 2, column 3: empty")
    }

    for key in ["right", "delete"] {
      tab.press(key)
      wait(5s)
    }

    expect circle.names() == if is_turning { "- - - 1234 - -" } else { "- - - - - 1234" }
  })
}

test "taking out a second block doesn't end the offer to put back the first" {
  play(() => {
    circle = start_empty()
    circle.place_new(at(2, 1), 1234)
    circle.place_new(at(2, 2), 5678)
    tab = circle.open(circle.bo)
    tab.click("Row 2, column 1: 1234")
    for key in ["delete", "right", "delete"] { tab.press(key) }
    expect tab.count("Undo") == 2
    put_back(tab, "1234")
    expect circle.names() == "- - - 1234 - -"
  })
}

test "a suggestion whose blocks have all gone doesn't say that nothing fits, if something does" {
  play(() => {
    circle = start_empty()
    only = add_block(circle.ann, 1111)
    tab = circle.open(circle.bo)
    tab.click("Suggest blocks")
    circle.ann.send(placing(circle.quilt, at(1, 1), only))
    expect becomes_true(2s, () => tab.is_visible("Nothing in the basket fits your empty places."))

    _ = add_block(circle.ann, 2222)
    wait(2s)
    expect not tab.has_text(css(".my-rows"), "Nothing in the basket fits")
    tab.click("Try again")
    expect tab.has_text(css(".my-rows"), "This fills 1 of your 3")
  })
}
