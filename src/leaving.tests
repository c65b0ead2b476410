// Leaving a page, by a reload or by signing out, waits or warns only while something is unsaved.
import test_tabs { BrowserTab }
import server/scenarios { becomes_true, wait }
import ../share/layout { Layout }
import ./main { play }
import ./quilts
import ./twice_listed { Circle, start_circle }

with scenarios, test_tabs

fn saved(circle: Circle) -> Layout { circle.cora.send(Server.quilts.one(circle.quilt)).layout }

fn is_warned_by_reload(tab: BrowserTab) -> Bool {
  count = tab.browser_messages().size
  tab.reload()
  tab.browser_messages()[count..].has("Leave site?")
}

fn signs_out_within(time: Duration, tab: BrowserTab) -> Bool {
  tab.click("Sign out")
  becomes_true(time, () => tab.is_visible("Welcome back"))
}

// Ann takes Star out, or empties her row. This returns how many blocks that leaves in the quilt.
fn take_some_out(tab: BrowserTab) -> Int {
  if each(false, true) {
    tab.click("Empty my rows")
    tab.click("Empty them")
    return 1
  }

  tab.click("Row 1, column 1: Star")
  tab.click("Take out")
  2
}

test "a member who has taken blocks out leaves at once, with no warning" {
  play(() => {
    circle = start_circle()
    tab = circle.open(circle.ann)
    left = take_some_out(tab)
    wait(3s)
    expect tab.is_visible("Undo")
    expect if each(false, true) {
      signs_out_within(900ms, tab)
    } else {
      not is_warned_by_reload(tab)
    }

    expect saved(circle).pieces.size == left
  })
}

test "one who stays can undo it for ten seconds, on any screen" {
  play(() => {
    circle = start_circle()
    (tab, before) = (circle.open(circle.ann), saved(circle))
    left = take_some_out(tab)
    if each(false, true) { tab.click("Fabrics") }
    wait(9s)
    if each(false, true) {
      tab.click("Undo")
      expect saved(circle) == before
    } else {
      wait(2s)
      expect saved(circle).pieces.size == left
    }

    expect not tab.is_visible("Undo")
  })
}

test "an undo that's pressed while offline is unsaved, so a reload warns" {
  play(() => {
    circle = start_circle()
    tab = circle.open(circle.ann)
    _ = take_some_out(tab)
    wait(1s)
    tab.set_network(:offline)
    tab.click("Undo")
    wait(1s)
    expect is_warned_by_reload(tab)
  })
}

test "signing out waits for a taking out that's on its way, and for no more" {
  play(() => {
    circle = start_circle()
    tab = circle.open(circle.ann)
    tab.set_network(:late_request(5s))
    left = take_some_out(tab)
    expect saved(circle).pieces.size == 3
    expect signs_out_within(6s, tab) and saved(circle).pieces.size == left
  })
}
