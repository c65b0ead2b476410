// Leaving a page, by a reload or by signing out, waits or warns only while something is unsaved.
import test_tabs { BrowserTab, css }
import server/scenarios { becomes_true, wait }
import ../share/block { Design, Edges }
import ./circle { red, start_twice_listed }
import ./main { play }

with scenarios, test_tabs

fn is_warned_by_reload(tab: BrowserTab) -> Bool {
  count = tab.browser_messages().size
  tab.reload()
  tab.browser_messages()[count..].has("Leave site?")
}

fn signs_out_within(time: Duration, tab: BrowserTab) -> Bool {
  tab.click("Sign out")
  becomes_true(time, () => tab.is_visible("Welcome back"))
}

// Ann takes Star out, or empties her row. This returns how many blocks that leaves in the quilt.
fn take_some_out(tab: BrowserTab) -> Int {
  if each(false, true) {
    tab.click("Empty my rows")
    tab.click("Empty them")
    return 1
  }

  tab.click("Row 1, column 1: Star")
  tab.click("Take out")
  2
}

test "a member who has taken blocks out leaves at once, with no warning" {
  play(() => {
    circle = start_twice_listed()
    tab = circle.open(circle.ann)
    left = take_some_out(tab)
    wait(3s)
    expect tab.is_visible("Undo")
    expect if each(false, true) {
      signs_out_within(900ms, tab)
    } else {
      not is_warned_by_reload(tab)
    }

    expect circle.layout().pieces.size == left
  })
}

test "one who stays can undo it for ten seconds, on any screen" {
  play(() => {
    circle = start_twice_listed()
    (tab, before) = (circle.open(circle.ann), circle.layout())
    left = take_some_out(tab)
    if each(false, true) { tab.click("Fabrics") }
    wait(9s)
    if each(false, true) {
      tab.click("Undo")
      expect circle.layout() == before
    } else {
      wait(2s)
      expect circle.layout().pieces.size == left
    }

    expect not tab.is_visible("Undo")
  })
}

test "an undo that's pressed while offline is unsaved, so a reload warns" {
  play(() => {
    circle = start_twice_listed()
    tab = circle.open(circle.ann)
    _ = take_some_out(tab)
    wait(1s)
    tab.set_network(:offline)
    tab.click("Undo")
    wait(1s)
    expect is_warned_by_reload(tab)
  })
}

test "signing out waits for a taking out that's on its way, and for no more" {
  play(() => {
    circle = start_twice_listed()
    tab = circle.open(circle.ann)
    tab.set_network(:late_request(5s))
    left = take_some_out(tab)
    expect circle.layout().pieces.size == 3
    expect signs_out_within(6s, tab) and circle.layout().pieces.size == left
    wait(5s)  // The page sends it again after two seconds, so the first try may still be out.
    expect circle.layout().pieces.size == left
  })
}

// ## Any change

// Each way that Bo can change the quilt, as the buttons that he presses. The last one saves.
const changes: List<List<Text>> = [
  ["Row 2, column 2: empty", "Boat, as made"],
  ["Row 2, column 1: Tree", "Lay it upside down"],
  ["Row 2, column 1: Tree", "Lay it turned right", "Do it anyway"],
  ["Row 2, column 1: Tree", "Move or swap", "Row 2, column 2: empty"],
  ["Row 2, column 1: Tree", "Take out"],
  ["Row 2, column 1: Tree", "delete"],
  ["Row 2, column 1: Tree", "Take out", "Undo"],
  ["Empty my rows", "Empty them"],
  ["Suggest blocks", "Keep these"],
  ["Row 2, column 2: empty", "Find a trade", "Heart", "Boat, as made", "Ask Ann"],
]

fn take_step(tab: BrowserTab, step: Str) {
  match step {
    "delete" => tab.press(step)
    "Heart" => tab.click(css(".prospects button", showing: step))
    else => tab.click(step)
  }
}

test "leaving waits or warns just while a change is on its way, whatever the change is" {
  play(() => {
    (steps, is_late, is_signing_out) = (each(changes), each(false, true), each(false, true))
    circle = start_twice_listed()
    circle.correct("Tree", (edit it) => it = Design {
      ..it,
      is_upright: false,
      edges: Edges { ..it.edges, left: red },
    })

    tab = circle.open(circle.bo)
    for step in steps[..steps.size - 1] {
      take_step(tab, step)
      wait(1s)
    }

    before = circle.layout()
    if is_late { tab.set_network(:late_request(1500ms)) }
    take_step(tab, steps[steps.size - 1])
    if is_signing_out {
      expect signs_out_within(if is_late { 2500ms } else { 900ms }, tab)
    } else {
      expect is_warned_by_reload(tab) == is_late
      wait(2s)
    }

    expect circle.layout() != before or circle.requests().size == 1
  })
}
