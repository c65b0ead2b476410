// Seeing and answering requests to trade, on the first screen and on the quilt's.
import test_tabs { BrowserTab, css }
import server/scenarios { TestClient, kill, start, wait }
import ../share/layout { at }
import ./account { signed_in }
import ./circle { start_trading, start_twice_listed, untraded }
import ./main { play }
import ./planning { start_quilt }
import ./trade_picker { choose_trade, second_column }

with scenarios, test_tabs

fn waiting_for(member: TestClient) -> List<Text> {
  member.open_tab("/").texts(css(".trades-waiting"))
}

fn buttons(tab: BrowserTab) -> List<Text> { tab.texts(css(".requests button")) }

// The press reaches the server after whatever the test does next.
fn accept_late(tab: BrowserTab) {
  tab.set_network(:late_request(1s))
  tab.click("Accept")
}

test "a request outlasts a restart, and is previewed and accepted once, though the reply is lost" {
  play(() => {
    circle = start_trading()
    _ = (start_quilt(1, ["Ann"]), circle.ask_for_star())
    kill()
    start([])
    expect waiting_for(circle.bo).is_empty() and waiting_for(signed_in("Dot")).is_empty()
    tab = circle.ann.open_tab("/")
    expect tab.texts(css(".trades-waiting")) == ["1 trade waiting for you"]
    tab.click(css("li:has(.trades-waiting) a"))
    tab.click("Preview")
    expect second_column(tab) == ["2242", "3142"] and circle.arrangement() == untraded

    tab.set_network(:lost_reply(1))
    tab.click("Accept")
    wait(10s)
    expect circle.arrangement() == "Heart, Boat, Tree, Star turned right |"
    expect second_column(tab) == ["2242", "3142"] and tab.count(css(".previewed")) == 0
    expect tab.is_visible("No clashes") and tab.count(css(".requests")) == 0
    expect circle.notes().size == 1 and circle.notes()[0].starts_with("Ann: I accepted Bo's")
    expect not tab.has_text(css("body"), "has ended")
  })
}

test "every member sees a request, with just the buttons that are theirs" {
  play(() => {
    circle = start_trading()
    _ = circle.ask_for_star()
    tabs = [circle.ann, circle.bo, signed_in("Dot"), circle.cora].map(it => circle.open(it))
    expect tabs.map(tab => buttons(tab).join(" "))
      == ["Preview Accept Decline", "Preview Withdraw", "Preview", "Preview Withdraw"]
    expect tabs[2].texts(css(".requests :is(h3, .trade li)")) == [
      "Bo asks Ann",
      "Star, turned right from row 1, column 2 to row 2, column 2",
      "Boat, as made from the basket to row 1, column 2",
    ]

    (index, button, note_count) = each((0, "Decline", 1), (1, "Withdraw", 0), (3, "Withdraw", 0))
    tabs[2].click("Preview")
    tabs[index].click(button)
    wait(1s)
    expect tabs[2].count(css(".requests")) == 0 and second_column(tabs[2]) == ["1423", "-"]
    expect circle.arrangement() == untraded and circle.notes().size == note_count
  })
}

test "a coordinator who is asked may withdraw the request, which leaves no note" {
  play(() => {
    circle = start_twice_listed()
    circle.replan(2, ["cora", "Bo"])
    (_, before) = (circle.ask(circle.for_boat("Heart")), circle.layout())
    tab = circle.open(circle.cora)
    expect buttons(tab) == ["Preview", "Accept", "Decline", "Withdraw"]
    tab.click("Withdraw")
    expect circle.requests().is_empty() and circle.layout() == before and circle.notes().is_empty()
  })
}

test "a request's preview ends for good at its button, at the notes or at a place" {
  play(() => {
    circle = start_twice_listed()
    _ = circle.ask(circle.for_boat("Heart"))
    tab = circle.open(circle.ann)
    tab.click("Preview")
    expect second_column(tab) == ["4463", "4453"]

    presses: List<Text> =
      each(["End preview"], ["Notes (0)", "Arrange"], ["Row 2, column 1: Tree", "Close"])
    for label in presses {
      tab.click(label)
      expect second_column(tab) == ["4453", "-"]
    }

    expect buttons(tab) == ["Preview", "Accept", "Decline"]
  })
}

test "an acceptance is refused if the request has just been replaced, whether or not the page has heard" {
  play(() => {
    circle = start_trading()
    _ = circle.ask_for_star()
    tab = circle.open(circle.ann)
    has_heard = each(false, true)
    if not has_heard { accept_late(tab) }
    _ = circle.ask(circle.for_boat("Heart"))
    wait(5s)
    if has_heard { tab.click("Accept") }
    expect tab.has_text(css("body"), "has been replaced") != has_heard
    expect circle.arrangement() == untraded and circle.notes().is_empty()
    expect tab.texts(css(".requests strong")) == ["Heart, as made", "Boat, as made"]
    tab.click("Accept")
    expect circle.arrangement() == "Boat, Star, Tree, Heart |"
  })
}

test "a request that's on hold says why, and isn't counted, previewed or accepted until it's mended" {
  play(() => {
    circle = start_trading()
    _ = circle.ask_for_star()
    (tab, behind) = (circle.open(circle.ann), circle.open(signed_in("Ann")))
    tab.click("Preview")
    accept_late(behind)
    circle.correct("Tree", it => { it.edges.right = 2 })
    wait(5s)
    expect behind.has_text(css("body"), "That trade can't be made now.")
    expect circle.arrangement() == untraded and waiting_for(circle.ann).is_empty()
    expect tab.texts(css(".hold"))
      == ["On hold Blue would meet itself in row 2, between columns 1 and 2."]
    expect tab.is_disabled("Accept") and tab.is_enabled("Decline")

    circle.correct("Tree", it => { it.edges.right = 3 })
    wait(1s)
    expect second_column(tab) == ["1423", "-"] and waiting_for(circle.ann).size == 1
    tab.click("Accept")
    expect circle.arrangement() == "Heart, Boat, Tree, Star turned right |"
  })
}

test "the first screen counts only the requests that could be accepted now" {
  play(() => {
    circle = start_trading()
    _ = (circle.ask(circle.for_boat("Heart")), circle.ask(circle.tree_for_star()))
    expect waiting_for(circle.ann) == ["2 trades waiting for you"]
    circle.lay(at(1, 2), "Star", :left)
    expect waiting_for(circle.ann) == ["1 trade waiting for you"]
  })
}

test "a preview and a suggestion end each other, so that a trade is never kept as a suggestion" {
  play(() => {
    circle = start_trading()
    circle.replan(3, ["Ann", "Bo"])
    _ = circle.ask_for_star()
    tab = circle.open(circle.bo)
    tab.click("Suggest blocks")
    tab.click("Preview")
    expect not tab.is_visible("Keep these") and second_column(tab) == ["2242", "3142"]
    tab.click("Suggest blocks")
    tab.click("Cancel")
    expect tab.count(css(".previewed")) == 0
  })
}

test "a trade mends a clash, so that the quilt can be finished" {
  play(() => {
    circle = start_trading()
    circle.lay(at(2, 2), "Boat")
    anns = circle.open(circle.ann)
    anns.click("Row 1, column 2: Star")
    anns.click("Find a trade")
    choose_trade(anns, "Tree", "as made", "Star, turned right")
    anns.click("Ask Bo")
    expect anns.texts(css(".trade li"))[1]
      == "Star, turned right from row 1, column 2 to row 2, column 1"
    circle.open(circle.bo).click("Accept")
    expect circle.arrangement() == "Heart, Tree, Star turned right, Boat |"
    office = circle.open(circle.cora)
    office.click("Finish the quilt")
    expect office.is_visible("Finished")
  })
}
