// Finding a trade on the quilt's screen.
import test_tabs { BrowserTab, css }
import server/scenarios { wait }
import ../share/layout { at }
import ../share/trade { gist }
import ./arranging { placing }
import ./blocks { add_block, drawn_edges }
import ./circle { start_empty, start_trading, start_twice_listed, untraded }
import ./main { play }
import ./planning { start_quilt }
import ./quilts { place }

with scenarios, test_tabs

fn want(tab: BrowserTab, name: Str) { tab.click(css(".prospects button", showing: name)) }

// Goes on from the list of blocks as far as the question.
pub fn choose_trade(tab: BrowserTab, name: Str, turn: Str, in_return: Str) {
  want(tab, name)
  tab.click("Get it {turn}")
  tab.click(in_return)
}

// Goes through every choice, and comes back to the list of blocks.
fn offered(tab: BrowserTab) -> List<Text> {
  var trades = List<Text>()
  for name in tab.texts(css(".prospects strong")) {
    want(tab, name)
    for turn in tab.texts(css(".place-panel > .turns .turn")) {
      tab.click("Get it {turn}")
      given = tab.texts(css(".returns strong")).join(" or ")
      trades.extend(tab.texts(css(".returns .turn")).map(it => "{name} {turn} for {given} {it}"))
    }

    tab.click("Choose another block")
  }

  trades
}

// The edges that are drawn in column 2, from the top.
pub fn second_column(tab: BrowserTab) -> List<Text> {
  [place(1, 2), place(2, 2)].map(it => if tab.count(css("{it} .block-art")) == 0 {
    "-"
  } else {
    drawn_edges(tab, it)
  })
}

test "an empty place that nothing fits points to its trades, and one is previewed and asked for" {
  play(() => {
    circle = start_trading()
    tab = circle.open(circle.bo)
    tab.click("Row 2, column 2: empty")
    expect tab.is_visible("3 blocks could come here by a trade.")
    tab.click("Find a trade")
    expect tab.texts(css(".prospects small")) == [
      "Row 1, column 1, in Ann's row",
      "Row 1, column 2, in Ann's row",
      "Row 2, column 1, in your row",
    ]
    expect offered(tab) == [
      "Heart as made for Boat as made",
      "Star turned right for Boat as made",
      "Star upside down for Boat as made",
      "Tree as made for Boat as made",
    ]

    want(tab, "Star")
    tab.click("Get it upside down")
    tab.hover("Boat, as made")
    expect second_column(tab) == ["2242", "2314"]
    tab.click("Get it turned right")
    expect second_column(tab) == ["1423", "-"]
    tab.click("Boat, as made")
    tab.hover(css("h1"))
    expect second_column(tab) == ["2242", "3142"] and tab.count(css(".previewed")) == 2
    expect tab.is_visible("A trade with Ann's row")
      and tab.texts(css(".trade li")) == [
        "Star, turned right from row 1, column 2 to row 2, column 2",
        "Boat, as made from the basket to row 1, column 2",
      ]

    tab.click("Ask Ann")
    expect second_column(tab) == ["1423", "-"] and circle.arrangement() == untraded
    expect circle.requests().map(it => gist(it.trade)) == ["Star turned right for Boat as made"]
  })
}

test "a chosen trade is drawn once the pointer has left, until the member goes back" {
  play(() => {
    circle = start_twice_listed()
    tab = circle.open(circle.bo)
    tab.click("Row 2, column 2: empty")
    tab.click("Find a trade")
    expect tab.texts(css(".prospects strong")) == ["Heart"]
    choose_trade(tab, "Heart", "as made", "Boat, as made")
    tab.hover(css("h1"))
    expect second_column(tab) == ["4463", "4453"]

    tab.click("Back")
    tab.hover(css("h1"))
    expect tab.is_visible("How would Heart lie here?") and second_column(tab) == ["4453", "-"]
    expect tab.count(css(".previewed")) == 0 and circle.requests().is_empty()
  })
}

test "a row that's nobody's has no trades, and one within a member's rows is made at once" {
  play(() => {
    circle = start_trading()
    circle.replan(2, ["", "Bo"])
    tab = circle.open(circle.bo)
    tab.click("Row 2, column 2: empty")
    tab.click("Find a trade")
    expect offered(tab) == ["Tree as made for Boat as made"]
    choose_trade(tab, "Tree", "as made", "Boat, as made")
    tab.click("Make the trade")
    expect circle.arrangement() == "Heart, Star, Boat, Tree |"
    expect circle.requests().is_empty() and circle.notes().is_empty()
  })
}

test "a block that's in a clash points to its trades" {
  play(() => {
    circle = start_trading()
    tab = circle.open(circle.ann)
    tab.click("Row 1, column 2: Star")
    expect tab.texts(css(".trade-lead")) == ["Find a trade"]
    circle.lay(at(2, 2), "Boat")
    wait(1s)
    expect tab.is_visible("3 blocks could come here by a trade.")
    tab.click("Find a trade")
    expect offered(tab) == [
      "Heart as made for Star as made",
      "Heart as made for Star upside down",
      "Tree as made for Star turned right",
      "Tree as made for Star upside down",
      "Boat as made for Star turned right",
      "Boat as made for Star upside down",
    ]

    choose_trade(tab, "Tree", "as made", "Star, turned right")
    tab.click("Ask Bo")
    expect circle.requests().map(it => gist(it.trade)) == ["Tree as made for Star turned right"]
  })
}

test "a place that's stuck says when it has no trades, and another's place offers none" {
  play(() => {
    circle = start_trading()
    circle.replan(3, ["Ann", "Bo"])
    circle.lay(at(1, 3), "Boat")
    tab = circle.open(circle.bo)
    tab.click("Row 2, column 2: empty")
    expect tab.texts(css(".trade-lead")) == ["There are no trades for this place."]
    tab.click("Row 1, column 2: Star")
    expect tab.count(css(".trade-lead")) == 0
  })
}

test "a chosen trade outlasts other changes, and is dropped once it can't be asked for" {
  play(() => {
    circle = start_trading()
    tab = circle.open(circle.bo)
    tab.click("Row 2, column 2: empty")
    tab.click("Find a trade")
    choose_trade(tab, "Star", "turned right", "Boat, as made")
    circle.lay(at(1, 1), none)
    wait(1s)
    expect second_column(tab) == ["2242", "3142"] and tab.is_visible("Ask Ann")
    match each(0..4) {
      0 => circle.correct("Tree", it => { it.edges.right = 2 })
      1 => circle.lay(at(1, 1), "Boat")
      2 => circle.replan(2, ["", "Bo"])
      else => circle.replan(2, ["Ann", "Dot"])
    }

    wait(1s)
    expect second_column(tab) == ["1423", "-"] and not tab.is_visible("Ask Ann")
  })
}

test "a member whose chosen trade changes hands is stopped once, and then asks the new arranger" {
  play(() => {
    circle = start_trading()
    tab = circle.open(circle.bo)
    tab.click("Row 2, column 2: empty")
    tab.click("Find a trade")
    choose_trade(tab, "Heart", "as made", "Boat, as made")
    circle.replan(2, ["Dot", "Bo"])
    wait(1s)
    tab.click("Ask Dot")
    expect circle.requests().is_empty()
    tab.click("Ask Dot")
    expect circle.requests().map(it => it.asked) == ["Dot"]
  })
}

// It's a checkerboard, so half of its blocks suit the empty corner. The first basket fits anywhere.
// The second only fits a corner, so the search has to try all of it in each of the other places.
test "the largest quilt's trades are found with 200 blocks in the basket" {
  set_time_limit(5m)
  play(() => {
    (circle, (spare, prospects, returns)) = (start_empty(), each((3456, 71, 800), (1122, 1, 200)))
    quilt = start_quilt(12, List.filled(11, "Ann") + ["Bo"])
    for spot in circle.ann.send(Server.quilts.one(quilt)).layout.grid.spots() {
      if spot == at(12, 12) { break }
      block = add_block(circle.ann, if (spot.row + spot.column) % 2 == 0 { 1111 } else { 2222 })
      if spot.row == 12 {
        circle.bo.send(placing(quilt, spot, block))
      } else {
        circle.ann.send(placing(quilt, spot, block))
      }
    }

    for _ in 0..200 { _ = add_block(circle.ann, spare) }
    tab = circle.bo.open_tab("/quilts/{quilt}")
    tab.click("Row 12, column 12: empty")
    expect tab.is_visible("Find a trade")
    tab.click("Find a trade")
    expect tab.count(css(".prospects li")) == prospects
    tab.click(css(".prospects li:first-child button"))
    expect tab.count(css(".returns .turn")) == returns
    tab.hover(css(".returns li:last-child .turn:last-child"))
    expect tab.count(css(".previewed")) == 2
    tab.click(css(".returns li:last-child .turn:last-child"))
    tab.click("Ask Ann")
    expect tab.is_visible("Bo asks Ann")
  })
}
