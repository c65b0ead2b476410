// Bo works on a quilt at random while it changes under him, and his page has to stay true to it.
import random { Rng }
import test_tabs { BrowserTab, css }
import server/scenarios { wait }
import ../share/block { Edges, Turn }
import ../share/layout { Layout, Spot, at }
import ../share/steps { Pick, Step }
import ../share/trade { traded }
import ./arranging { placing }
import ./blocks { add_block, drawn_edges }
import ./circle { Circle, start_empty }
import ./main { play }
import ./quilts { place, put_back }

with scenarios, test_tabs

test "the quilt is drawn as it's saved, once nothing is being pointed at" (seed: u32) {
  set_time_limit(5m)
  play(() => {
    var rng = random.new(seed)
    (circle, tab) = sit_down()
    for _ in 0..8 {
      if rng.below(3) == 0 { tab.click(button_at(draw_spot(edit rng))) }
      point_at_a_turn(edit rng, tab)
      change_something(edit rng, circle, tab)
      tab.hover(css("h1"))
      tab.focus(button_at(at(1, 1)))
      expect_drawn_as(circle.layout(), tab)
    }
  })
}

test "after a no, the quilt is drawn as it's saved, wherever the pointer and the focus were" (
  seed: u32,
) {
  set_time_limit(5m)
  play(() => {
    var rng = random.new(seed)
    (circle, tab) = sit_down()
    circle.place_new(at(1, 1), 2212)
    circle.ann.send(placing(circle.quilt, at(1, 2), add_block(circle.ann, 1323, is_upright: true)))
    _ = add_block(circle.ann, 2222, is_upright: true)
    for _ in 0..8 {
      wait(1s)
      turns = open_some_turns(edit rng, circle, tab)
      if turns.is_empty() { continue }
      tab.hover(turns[rng.below(turns.size)])
      turn = turns[rng.below(turns.size)]
      match rng.below(3) {
        0 => tab.click(turn)
        1 => tab.press_in(turn, "enter")
        else => tab.press_in(turn, "r")
      }

      if not tab.is_visible("Do it anyway") { continue }
      if rng.below(2) == 0 {
        tab.press("escape")
      } else {
        tab.click(css("dialog button", "Cancel"))
      }

      wait(1s)
      expect_drawn_as(circle.layout(), tab)
    }
  })
}

test "choosing a place moves the block that the panel says it will, and no other" (seed: u32) {
  set_time_limit(5m)
  play(() => {
    var rng = random.new(seed)
    (circle, tab) = sit_down()
    for _ in 0..5 {
      from = at(2, 1 + rng.below(3))
      tab.press("escape")
      tab.click(button_at(from))
      if tab.is_visible("Move or swap") { tab.click("Move or swap") }
      picked = circle.layout().pieces.get(from)?.block
      change_something(edit rng, circle, tab)

      (before, to) = (circle.layout(), at(2, 1 + rng.below(3)))
      is_moving = tab.has_text(css(".panel"), "Choose a place in your rows")
      expect not is_moving or before.pieces.get(from)?.block == picked
      tab.click(button_at(to))
      settle(tab)
      expect circle.layout() == if is_moving { before.swapped(from, to) } else { before }
    }
  })
}

test "however slow the line is, keys only change the places that they've led to" (seed: u32) {
  set_time_limit(5m)
  play(() => {
    var rng = random.new(seed), column = 1, aimed_at = Set<Int>()
    (circle, tab) = sit_down()
    before = circle.layout()
    tab.click(button_at(at(2, column)))
    tab.set_network(:late_request(1s))
    for _ in 0..8 {
      key = ["left", "right", "right", "r", "delete"][rng.below(5)]
      match key {
        "left" => column = max(column - 1, 1)
        "right" => column = min(column + 1, 3)
        else => aimed_at.add(column)
      }

      tab.press(key)
      wait(500ms * rng.below(4))
      expect tab.texts(css(".place-panel h2")) == ["Row 2, column {column}"]
    }

    wait(10s)
    after = circle.layout()
    changed = after.grid.spots().filter(spot => after.pieces.get(spot) != before.pieces.get(spot))
    expect changed.all(spot => aimed_at.has(spot.column))
  })
}

test "an undo lasts its ten seconds, whatever is taken out or put back meanwhile" (seed: u32) {
  set_time_limit(5m)
  play(() => {
    var rng = random.new(seed)
    (circle, tab) = sit_down()
    circle.place_new(at(2, 2), 9999)
    wait(1s)
    before = circle.layout()

    // Each block comes up twice: first to be taken out, and then to be put back.
    var spots = before.pieces.keys() + before.pieces.keys(), out = Set<Spot>()
    rng.shuffle(edit spots)
    for spot in spots {
      name = before.pieces.get(spot)?.block.design.name else panic("it's filled")
      if out.has(spot) {
        put_back(tab, name)
      } else {
        tab.click(button_at(spot))
        tab.click("Take out")
        out.add(spot)
      }

      wait(600ms * rng.below(4))
    }

    expect circle.layout() == before
  })
}

test "a suggestion says that nothing fits just when nothing does" (seed: u32) {
  set_time_limit(5m)
  play(() => {
    var rng = random.new(seed)
    (circle, tab) = sit_down()
    for _ in 0..12 {
      if tab.is_visible("Suggest blocks") and tab.is_enabled("Suggest blocks") {
        tab.click("Suggest blocks")
      }

      change_elsewhere(edit rng, circle)
      settle(tab)
      if not tab.is_visible("Cancel") { continue }
      (layout, basket) = (circle.layout(), circle.basket())
      empty = layout.grid.spots().filter(spot => spot.row == 2 and not layout.pieces.has(spot))
      has_fit = empty.any(spot => not layout.offers(spot, basket).is_empty())
      expect tab.has_text(css(".my-rows"), "Nothing in the basket fits") == not has_fit
      expect tab.is_visible("Try again") == has_fit
    }
  })
}

test "a trade is made or asked for just as it's drawn, whatever changed while it was chosen" (
  seed: u32,
) {
  set_time_limit(5m)
  play(() => {
    var rng = random.new(seed)
    (circle, tab) = sit_down()
    circle.place_new(at(1, 2), 1323)
    wait(1s)
    for _ in 0..3 {
      own = at(2, 1 + rng.below(3))
      tab.press("escape")
      tab.click(button_at(own))
      for list in [".trade-lead", ".prospects > li", ".returns > li"] {
        count = tab.count(css(list))
        if count == 0 { break }
        nth: Text = if list.ends_with("li") { ":nth-child({1 + rng.below(count)})" } else { "" }
        tab.click(css("{list}{nth} button:first-of-type"))
        if rng.below(3) == 0 { change_something(edit rng, circle, tab) }
      }

      tab.hover(css("h1"))
      var expected = circle.layout()
      drawn = expected.grid.spots().map(spot => drawn_at(tab, spot))
      if tab.is_visible("Make the trade") {
        tab.click("Make the trade")
        expected = circle.layout()
      } else if tab.is_visible("Ask Ann") {
        tab.click("Ask Ann")
        requests = circle.requests()
        expected = traded(
          expected,
          requests.first_where(it => it.trade.own == own)?.trade else panic("it was asked for"),
        )
      }

      expect drawn == expected.grid.spots()
        .map(spot => expected.pieces.get(spot).map(it => digits(it.edges())))
    }
  })
}

// ## The steps

// With so few fabrics, a neighbor often changes what fits.
fn sit_down() -> (Circle, BrowserTab) {
  circle = start_empty()
  ids = [1213, 2331, 1122, 3333].map(it => add_block(circle.ann, it))
  for column in [1, 3] {
    circle.bo.send(placing(circle.quilt, at(2, column), ids[column]))
  }

  tab = circle.open(circle.bo)
  (circle, tab)
}

fn change_something(edit rng: Rng, circle: Circle, tab: BrowserTab) {
  match rng.below(6) {
    0 => tab.press("r")
    1 => tab.press("delete")
    else => change_elsewhere(edit rng, circle)
  }

  settle(tab)
}

fn settle(tab: BrowserTab) {
  if tab.is_visible("Do it anyway") { tab.click("Do it anyway") }
  wait(1s)
}

fn point_at_a_turn(edit rng: Rng, tab: BrowserTab) {
  for turns in [".fits > li:first-child .turn", ".turns > li:nth-child({1 + rng.below(4)}) .turn"] {
    first = css("{turns}:first-child")
    if tab.count(first) > 0 { tab.hover(first) }
  }
}

// Selects one of Bo's places, or goes on to its trades, and gives each turn that's then offered.
fn open_some_turns(edit rng: Rng, circle: Circle, tab: BrowserTab) -> List<Text> {
  tab.press("escape")
  tab.click(button_at(at(2, 1 + rng.below(3))))
  trade = [".trade-lead button", ".prospects > :first-child button"]
  for selector in if rng.below(3) == 0 { trade[..] } else { [".panel summary"][..] } {
    if tab.count(css(selector)) > 0 { tab.click(css(selector)) }
  }

  names = circle.ann.send(Server.blocks.list()).map(it => "{it.block.design.name},") + ["Lay it"]
  names
    .flat_map(name => Turn.all.map(turn => css(".turn[aria-label='{name} {turn.label}']")))
    .filter(turn => tab.count(turn) > 0)
}

// Ann, or Bo on another device, empties a place or puts something that fits in it.
fn change_elsewhere(edit rng: Rng, circle: Circle) {
  (layout, spot) = (circle.layout(), draw_spot(edit rng))
  offers = layout.offers(spot, circle.basket())
  was = layout.pieces.get(spot).map(it => Pick { block_id: it.block.id, turn: it.turn })
  now = offers.get(rng.below(3)).map(it => Pick { block_id: it.block.id, turn: it.turns[0] })
  call = Server.arranging.arrange(circle.quilt, [Step { spot, was, now }], [])
  circle.arranger_of(spot).send(call)
}

fn draw_spot(edit rng: Rng) -> Spot { at(1 + rng.below(2), 1 + rng.below(3)) }

// ## Reading back

fn button_at(spot: Spot) -> Text { css("{place(spot.row, spot.column)} > button") }
fn digits(edges: Edges) -> Text { "{edges.top}{edges.right}{edges.bottom}{edges.left}" }

fn expect_drawn_as(layout: Layout, tab: BrowserTab) {
  for spot in layout.grid.spots() {
    expect drawn_at(tab, spot) == layout.pieces.get(spot).map(it => digits(it.edges()))
  }

  expect tab.count(css(".seam")) == layout.clashes().size and tab.count(css(".previewed")) == 0
}

fn drawn_at(tab: BrowserTab, spot: Spot) -> Text? {
  selector = place(spot.row, spot.column)
  if tab.count(css("{selector} .block-art")) == 0 { none } else { drawn_edges(tab, selector) }
}
