// Seeing and answering requests to trade, on the first screen and on the quilt's.
import test_tabs { BrowserTab, css }
import server/scenarios { TestClient, kill, start, wait }
import ../share/layout { at }
import ./account { coordinator, signed_in }
import ./main { play }
import ./planning { start_quilt }
import ./trade_picker { choose_trade, second_column }
import ./trading { start_trading, untraded }

with scenarios, test_tabs

fn waiting_for(member: TestClient) -> List<Text> {
  member.open_tab("/").texts(css(".trades-waiting"))
}

fn buttons(tab: BrowserTab) -> List<Text> { tab.texts(css(".requests button")) }

// The press reaches the server after whatever the test does next.
fn accept_late(tab: BrowserTab) {
  tab.set_network(:late_request(1s))
  tab.click("Accept")
}

test "a request outlasts a restart, and is previewed and accepted once, though the reply is lost" {
  play(() => {
    spring = start_trading()
    _ = (start_quilt(1, ["Ann"]), spring.ask_for_star())
    kill()
    start([])
    expect waiting_for(spring.bo).is_empty() and waiting_for(spring.dot).is_empty()
    tab = spring.ann.open_tab("/")
    expect tab.texts(css(".trades-waiting")) == ["1 trade waiting for you"]
    tab.click(css("li:has(.trades-waiting) a"))
    tab.click("Preview")
    expect second_column(tab) == ["2242", "3142"] and spring.blocks() == untraded

    tab.set_network(:lost_reply(1))
    tab.click("Accept")
    wait(10s)
    expect spring.blocks() == "Heart, Boat, Tree, Star turned right |"
    expect second_column(tab) == ["2242", "3142"] and tab.count(css(".trial")) == 0
    expect tab.is_visible("No clashes") and tab.count(css(".requests")) == 0
    expect spring.notes().size == 1 and spring.notes()[0].starts_with("Ann: I accepted Bo's")
    expect not tab.has_text(css("body"), "has ended")
  })
}

test "every member sees a request, with just the buttons that are theirs" {
  play(() => {
    spring = start_trading()
    _ = spring.ask_for_star()
    tabs = [spring.ann, spring.bo, spring.dot, coordinator()].map(it => spring.open(it))
    expect tabs.map(tab => buttons(tab).join(" "))
      == ["Preview Accept Decline", "Preview Withdraw", "Preview", "Preview Withdraw"]
    expect tabs[2].texts(css(".requests :is(h3, .trade li)")) == [
      "Bo asks Ann",
      "Star, turned right from row 1, column 2 to row 2, column 2",
      "Boat, as made from the basket to row 1, column 2",
    ]

    (index, button, note_count) = each((0, "Decline", 1), (1, "Withdraw", 0), (3, "Withdraw", 0))
    tabs[2].click("Preview")
    tabs[index].click(button)
    wait(1s)
    expect tabs[2].count(css(".requests")) == 0 and second_column(tabs[2]) == ["1423", "-"]
    expect spring.blocks() == untraded and spring.notes().size == note_count
  })
}

test "an acceptance is refused if the request has just been replaced, whether or not the page has heard" {
  play(() => {
    spring = start_trading()
    _ = spring.ask_for_star()
    tab = spring.open(spring.ann)
    has_heard = each(false, true)
    if not has_heard { accept_late(tab) }
    _ = spring.ask(spring.for_boat("Heart"))
    wait(5s)
    if has_heard { tab.click("Accept") }
    expect tab.has_text(css("body"), "has been replaced") != has_heard
    expect spring.blocks() == untraded and spring.notes().is_empty()
    expect tab.texts(css(".requests strong")) == ["Heart, as made", "Boat, as made"]
    tab.click("Accept")
    expect spring.blocks() == "Boat, Star, Tree, Heart |"
  })
}

test "a request that's on hold says why, and isn't counted, previewed or accepted until it's mended" {
  play(() => {
    spring = start_trading()
    _ = spring.ask_for_star()
    (tab, behind) = (spring.open(spring.ann), signed_in("Ann").open_tab("/quilts/{spring.quilt}"))
    tab.click("Preview")
    accept_late(behind)
    spring.correct("Tree", it => { it.edges.right = 2 })
    wait(5s)
    expect behind.has_text(css("body"), "That trade can't be made now.")
    expect spring.blocks() == untraded and waiting_for(spring.ann).is_empty()
    expect tab.texts(css(".hold"))
      == ["On hold Blue would meet itself in row 2, between columns 1 and 2."]
    expect tab.is_disabled("Accept") and tab.is_enabled("Decline")

    spring.correct("Tree", it => { it.edges.right = 3 })
    wait(1s)
    expect second_column(tab) == ["1423", "-"] and waiting_for(spring.ann).size == 1
    tab.click("Accept")
    expect spring.blocks() == "Heart, Boat, Tree, Star turned right |"
  })
}

test "the first screen counts only the requests that could be accepted now" {
  play(() => {
    spring = start_trading()
    _ = (spring.ask(spring.for_boat("Heart")), spring.ask(spring.tree_for_star()))
    expect waiting_for(spring.ann) == ["2 trades waiting for you"]
    spring.lay(at(1, 2), "Star", :left)
    expect waiting_for(spring.ann) == ["1 trade waiting for you"]
  })
}

test "a preview and a suggestion end each other, so that a trade is never kept as a suggestion" {
  play(() => {
    spring = start_trading()
    spring.replan(3, ["Ann", "Bo"])
    _ = spring.ask_for_star()
    tab = spring.open(spring.bo)
    tab.click("Suggest blocks")
    tab.click("Preview")
    expect not tab.is_visible("Keep these") and second_column(tab) == ["2242", "3142"]
    tab.click("Suggest blocks")
    tab.click("Cancel")
    expect tab.count(css(".trial")) == 0
  })
}

test "a trade mends a clash, so that the quilt can be finished" {
  play(() => {
    spring = start_trading()
    spring.lay(at(2, 2), "Boat")
    anns = spring.open(spring.ann)
    anns.click("Row 1, column 2: Star")
    anns.click("Find a trade")
    choose_trade(anns, "Tree", "as made", "Star, turned right")
    anns.click("Ask Bo")
    expect anns.texts(css(".trade li"))[1]
      == "Star, turned right from row 1, column 2 to row 2, column 1"
    spring.open(spring.bo).click("Accept")
    expect spring.blocks() == "Heart, Tree, Star turned right, Boat |"
    office = spring.open(coordinator())
    office.click("Finish the quilt")
    expect office.is_visible("Finished")
  })
}
