// What the quilt shows once a member has said no to a clash.
import test_tabs { BrowserTab, css }
import server/scenarios { wait }
import ./blocks { drawn_edges }
import ./circle { gold, start_twice_listed }
import ./main { play }
import ./quilts { place }

with scenarios, test_tabs

type Way = tap | click | keys

fn choose_by(way: Way, tab: BrowserTab, target: Str) {
  match way {
    :tap => tab.tap(target)
    :click => tab.click(target)
    :keys => tab.press_in(target, "enter")
  }
}

fn say_no_by(way: Way, tab: BrowserTab) {
  if way is :keys { tab.press("escape") } else { choose_by(way, tab, "Cancel") }
}

// Star's edges as they're drawn, and how many blocks are being previewed and seams are marked.
fn star_as_drawn(tab: BrowserTab) -> (Text, Int, Int) {
  (drawn_edges(tab, place(1, 1)), tab.count(css(".previewed")), tab.count(css(".seam")))
}

test "after a no, a block is drawn as it lies until a turn is pointed at or moved to" {
  play(() => {
    circle = start_twice_listed()
    tab = circle.open(circle.ann)
    (way, answer) = each((Way.tap, Way.tap), (:click, :click), (:click, :keys), (:keys, :keys))
    choose_by(way, tab, "Row 1, column 1: Star")
    choose_by(way, tab, "Lay it turned left")
    expect tab.is_visible("Make 1 clash?")
    say_no_by(answer, tab)
    wait(20s)
    expect star_as_drawn(tab) == ("6145", 0, 0) and tab.is_visible("No clashes")
    expect tab.is_focused("Lay it turned left")

    if each(false, true) {
      tab.press("shift+tab")
      expect star_as_drawn(tab) == ("5614", 1, 0)
      tab.press("tab")
      expect star_as_drawn(tab) == ("4561", 1, 1)
      tab.press("tab")
    }

    tab.hover("Lay it turned left")
    expect star_as_drawn(tab) == ("4561", 1, 1)
  })
}

test "after a no to a block that would clash, its place is drawn empty" {
  play(() => {
    circle = start_twice_listed()
    circle.correct("Boat", (edit it) => it.edges.top = gold)
    (tab, way) = (circle.open(circle.bo), each(Way.all))
    tab.click("Row 2, column 2: empty")
    tab.click("1 block would clash here")
    choose_by(way, tab, "Boat, as made")
    expect tab.has_text(css("dialog"), "Gold would meet itself")
    say_no_by(way, tab)
    expect tab.count(css("{place(2, 2)} .block-art")) == 0 and tab.count(css(".seam")) == 0
  })
}
