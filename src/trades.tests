import tasks
import server/scenarios { anonymous, kill, start }
import ../share/layout { at }
import ../share/trade { block_named, gist }
import ./account { joined, signed_in }
import ./arranging { placing, taking_out }
import ./circle { Circle, start_trading, untraded }
import ./main { play }
import ./people { id_of }
import ./planning { Progress, start_quilt }
import ./blocks

with scenarios

// ## Asking

test "a request moves nothing, and only the circle sees it" {
  play(() => {
    circle = start_trading()
    _ = circle.ask_for_star()
    expect circle.arrangement() == untraded and circle.notes().is_empty()
    expect circle.requests().map(it => (it.asker, it.asked, gist(it.trade), it.hold))
      == [("Bo", "Ann", "Star turned right for Boat as made", none)]
    expect joined("mal").send(Server.trades.list(circle.quilt)) fails e and e.code == "waiting"
    expect anonymous().send(Server.trades.list(circle.quilt)) fails e and e.kind is :signed_out
  })
}

test "a trade that doesn't fit isn't asked for or made" {
  play(() => {
    circle = start_trading()
    if each(false, true) { circle.replan(2, ["Bo", "Bo"]) }
    star = circle.for_boat("Star", :right)
    refusals: List<(Terms, Text)> = [
      (circle.for_boat("Star"), "Green would meet itself in row 2, between columns 1 and 2."),
      (circle.for_boat("Star", :left), "Gold would meet itself in column 2, between rows 1 and 2."),
      (circle.for_boat("Heart", :half), "Heart has to stay upright."),
      (Terms { ..star, given: circle.pick("Boat", :half) }, "Boat has to stay upright."),
      (Terms { ..star, given: circle.pick("Star") }, "It's in row 1 of Spring."),
      (Terms { ..star, other_was: :half }, "no longer lies upside down in row 1, column 2."),
      (Terms { ..star, other: at(1, 1) }, "Star no longer lies as made in row 1, column 1."),
      (Terms { ..star, own: at(2, 1) }, "There's now a block in row 2, column 1."),
      (Terms { ..star, own_was: :as_made }, "Boat no longer lies as made in row 2, column 2."),
      (Terms { ..star, other: at(3, 1) }, "no longer part of the quilt."),
      (Terms { ..star, own: at(2, 3) }, "no longer part of the quilt."),
      (
        Terms { ..circle.tree_for_star(), other: at(2, 1), got: circle.pick("Tree") },
        "two places.",
      ),
      (Terms { ..star, given: Pick { block_id: "gone", turn: :as_made } }, "has been removed."),
    ]

    for (terms, reason) in refusals {
      expect circle.bo.send(circle.proposing(circle.bo, terms)) fails e
        and e.message.ends_with(reason)
    }

    expect circle.arrangement() == untraded and circle.requests().is_empty()
  })
}

test "a member only asks for their own place, and of a row that someone arranges" {
  play(() => {
    circle = start_trading()
    terms = circle.for_boat("Star", :right)
    for member in [circle.ann, signed_in("Dot"), circle.cora] {
      expect member.send(circle.proposing(member, terms)) fails e and e.kind is :forbidden
    }

    circle.replan(2, ["", "Bo"])
    expect circle.bo.send(circle.proposing(circle.bo, terms)) fails e
      and e.message == "Nobody arranges row 1, so there's nobody to ask."
  })
}

test "a page that's behind doesn't ask a row's new arranger, or trade when it meant to ask" {
  play(() => {
    circle = start_trading()
    call = circle.proposing(circle.bo, circle.for_boat("Star", :right))
    circle.replan(2, [each("Dot", "Bo"), "Bo"])
    expect circle.bo.send(call) fails e and e.message.starts_with("Row 1 has just changed hands.")
    expect circle.arrangement() == untraded and circle.requests().is_empty()
  })
}

test "a trade between a member's own places is made at once, with no request and no note" {
  play(() => {
    circle = start_trading()
    circle.bo.send(circle.proposing(circle.bo, circle.for_boat("Tree")))
    expect circle.arrangement() == "Heart, Star, Boat, Tree |"
    expect circle.requests().is_empty() and circle.notes().is_empty()
  })
}

test "asking again replaces a place's request, and several places may want one block" {
  play(() => {
    circle = start_trading()
    _ = (
      circle.ask_for_star(),
      circle.ask(circle.tree_for_star()),
      circle.ask(circle.for_boat("Star", :half)),
    )
    expect circle.requests().map(it => gist(it.trade))
      == ["Star turned right for Tree as made", "Star upside down for Boat as made"]
  })
}

test "only the asker or a coordinator withdraws a request, which leaves no note" {
  play(() => {
    circle = start_trading()
    (earlier, request) = (circle.ask_for_star(), circle.ask_for_star())
    withdrawal = Server.trades.withdraw(circle.quilt, request)
    for member in [circle.ann, signed_in("Dot")] {
      expect member.send(withdrawal) fails e and e.kind is :forbidden
    }

    member = if each(true, false) { circle.bo } else { circle.cora }
    expect member.send(Server.trades.withdraw(circle.quilt, earlier)) fails _
    expect circle.requests().size == 1
    member.send(withdrawal)
    expect circle.requests().is_empty() and circle.notes().is_empty()
    expect circle.arrangement() == untraded
  })
}

// ## Answering

const star_for_boat =
  "Bo's trade: Star to row 2, column 2, turned right, and Boat to row 1, column 2, as made."

const after_the_trade = "Heart, Boat, Tree, Star turned right |"

test "accepting moves both blocks and leaves one note, even if the server crashes or its disk fails" {
  play(() => {
    circle = start_trading()
    call = Server.trades.accept(circle.quilt, circle.ask_for_star())
    same_call = circle.ann.with_header("idempotency-key", "first")
    _ = simulate(() => same_call.post_call(call))
    expect [(untraded, 1, 0), (after_the_trade, 0, 1)].has(
      (circle.arrangement(), circle.requests().size, circle.notes().size)
    )
    same_call.send(call)
    kill()
    start([])
    expect circle.ann.send(call) fails e and e.message == "That request has ended."
    expect circle.arrangement() == after_the_trade and circle.requests().is_empty()
    expect circle.notes() == ["Ann: I accepted {star_for_boat}"]
  })
}

test "only the one who is asked answers, and declining moves nothing and leaves a note" {
  play(() => {
    circle = start_trading()
    request = circle.ask_for_star()
    for member in [circle.bo, signed_in("Dot"), circle.cora, joined("mal")] {
      expect member.send(Server.trades.accept(circle.quilt, request)) fails e
        and e.kind is :forbidden
      expect member.send(Server.trades.decline(circle.quilt, request)) fails e
        and e.kind is :forbidden
    }

    circle.ann.send(Server.trades.decline(circle.quilt, request))
    expect circle.arrangement() == untraded and circle.requests().is_empty()
    expect circle.notes() == ["Ann: I declined {star_for_boat}"]
  })
}

test "an answer is refused if its request has been replaced, or its terms aren't the asker's" {
  play(() => {
    circle = start_trading()
    (earlier, later) = (circle.ask_for_star(), circle.ask(circle.for_boat("Heart")))
    forged = Seen.of(Request { ..later.value, terms: earlier.value.terms })
    for request in [earlier, forged] {
      expect circle.ann.send(Server.trades.accept(circle.quilt, request)) fails e
        and e.kind is :invalid
      expect circle.ann.send(Server.trades.decline(circle.quilt, request)) fails e
        and e.kind is :invalid
    }

    expect circle.arrangement() == untraded and circle.notes().is_empty()
    expect circle.requests().map(it => gist(it.trade)) == ["Heart as made for Boat as made"]
  })
}

test "a trade is accepted though its asker has been disabled" {
  play(() => {
    circle = start_trading()
    request = circle.ask_for_star()
    circle.cora.send(Server.people.set_disabled(id_of(circle.cora, "Bo"), true))
    circle.ann.send(Server.trades.accept(circle.quilt, request))
    expect circle.arrangement() == after_the_trade
  })
}

test "a clash elsewhere doesn't hold up a trade" {
  play(() => {
    circle = start_trading()
    circle.correct("Tree", design => { design.edges.top = 1 })
    circle.ann.send(Server.trades.accept(circle.quilt, circle.ask_for_star()))
    expect circle.arrangement() == after_the_trade and circle.layout().clashes().size == 1
  })
}

// ## On hold

test "a request is on hold while something is in its way, and can be accepted once that's put back" {
  play(() => {
    circle = start_trading()
    circle.replan(3, ["Ann", "Bo"])
    (call, change) = (Server.trades.accept(circle.quilt, circle.ask_for_star()), each(0..6))
    reason = change_spring(circle, change, true)
    (changed, notes) = (circle.arrangement(), circle.notes())
    expect circle.holds() == [reason]
    expect circle.ann.send(call) fails e and e.message.ends_with(reason)
    expect circle.arrangement() == changed and circle.notes() == notes

    _ = change_spring(circle, change, false)
    expect circle.holds() == [""]
    circle.ann.send(call)
    expect circle.arrangement() == "Heart, Boat, -, Tree, Star turned right, - |"
  })
}

// Makes a change or puts it back, and returns the reason that it gives for a hold.
fn change_spring(circle: Circle, change: Int, is_made: Bool) -> Text {
  boat: Str? = if is_made { "Boat" } else { none }
  match change {
    0 => {
      circle.correct("Tree", it => {
        it.edges.right = if is_made { 2 } else { 3 }
      })

      "Blue would meet itself in row 2, between columns 1 and 2."
    }
    1 => {
      circle.correct("Boat", it => {
        it.edges.left = if is_made { 1 } else { 2 }
      })

      "Red would meet itself in row 1, between columns 1 and 2."
    }
    2 => {
      circle.correct("Star", it => { it.is_upright = is_made })
      "Star has to stay upright."
    }
    3 => {
      circle.lay(at(1, 2), "Star", if is_made { :half } else { :as_made })
      "Star no longer lies as made in row 1, column 2."
    }
    4 => {
      circle.lay(at(2, 2), boat)
      "There's now a block in row 2, column 2."
    }
    else => {
      circle.lay(at(1, 3), boat)
      "Boat has left the basket. It's in row 1 of Spring."
    }
  }
}

test "a request is on hold while the asker's block is turned, and can be declined or withdrawn" {
  play(() => {
    circle = start_trading()
    circle.correct("Tree", it => { it.is_upright = false })
    request = circle.ask(circle.tree_for_star())
    circle.lay(at(2, 1), "Tree", :half)
    expect circle.holds() == ["Tree no longer lies as made in row 2, column 1."]
    expect circle.ann.send(Server.trades.accept(circle.quilt, request)) fails _
    if each(true, false) {
      circle.ann.send(Server.trades.decline(circle.quilt, request))
    } else {
      circle.bo.send(Server.trades.withdraw(circle.quilt, request))
    }

    expect circle.requests().is_empty()
  })
}

test "Boat is placed in another quilt just as its trade is accepted, and just one of them succeeds" {
  play(() => {
    (circle, dot) = (start_trading(), signed_in("Dot"))
    (summer, boat) = (start_quilt(1, ["Dot"]), circle.id("Boat"))
    accepting = Server.trades.accept(circle.quilt, circle.ask_for_star())
    var moves = [(copy circle.ann, accepting), (copy dot, placing(summer, at(1, 1), boat))]
    if each(false, true) { moves.reverse() }
    replies = simulate(only: [], () => tasks.map_index(2, i => moves[i].0.post_call(moves[i].1)))
    expect replies.map(it => it.status()).sorted() == [200, 400]
    if not dot.send(Server.quilts.one(summer)).layout.pieces.is_empty() {
      expect circle.arrangement() == "Heart, Star, Tree, - |" and circle.notes().is_empty()
      expect circle.holds()[0].starts_with("Boat has left the basket.")
      dot.send(taking_out(summer, at(1, 1), boat))
      circle.ann.send(accepting)
    }

    expect circle.arrangement() == after_the_trade and circle.notes().size == 1
  })
}

test "of two requests for one block that are accepted together, one is made and one is on hold" {
  play(() => {
    circle = start_trading()
    requests = [circle.ask_for_star(), circle.ask(circle.tree_for_star())]
    replies = simulate(only: [], () => {
      tasks.map(requests, it => circle.ann.post_call(Server.trades.accept(circle.quilt, it)))
    })

    expect circle.arrangement()
      == if replies[0].status() == 200 {
        after_the_trade
      } else {
        "Heart, Tree, Star turned right, - | Boat"
      }

    expect circle.holds() == ["Star no longer lies as made in row 1, column 2."]
    expect circle.notes().size == 1
  })
}

// ## Ending for good

test "a request ends when either row changes hands, even if it's given back" {
  play(() => {
    circle = start_trading()
    call = Server.trades.accept(circle.quilt, circle.ask_for_star())
    circle.replan(2, each(["Dot", "Bo"], ["Ann", "Dot"], ["", "Bo"], ["Bo", "Ann"], ["Bo", "Bo"]))
    circle.replan(2, ["Ann", "Bo"])
    expect circle.requests().is_empty()
    expect circle.ann.send(call) fails e and e.message == "That request has ended."
    expect circle.arrangement() == untraded and circle.notes().is_empty()
  })
}

test "a request ends when either place is cut off, and stays through other changes of plan" {
  play(() => {
    circle = start_trading()
    _ = circle.ask(
      each(circle.for_boat("Star", :right), circle.for_boat("Heart"), circle.tree_for_star())
    )
    circle.replan(2, ["Ann", "Bo"], name: "Summer")
    circle.replan(3, ["Ann", "Bo", "Dot"])
    circle.replan(2, ["Ann", "Bo", ""])
    expect circle.holds() == [""]
    if each(true, false) { circle.replan(1, ["Ann", "Bo"]) } else { circle.replan(2, ["Ann"]) }
    circle.replan(2, ["Ann", "Bo"])
    expect circle.requests().is_empty() and circle.notes().is_empty()
  })
}

test "a request ends when either of its blocks is removed, and another's stays" {
  play(() => {
    (circle, name) = (start_trading(), each("Boat", "Heart"))
    (_, other) = (circle.ask(circle.for_boat("Heart")), circle.ask(circle.tree_for_star()))
    circle.lay(at(1, 1), none)
    signed_in("Dot").send(Server.blocks.remove(circle.id(name), Seen.of(block_named(name).design)))
    expect circle.requests().map(it => it.request) == [other.value] and circle.notes().is_empty()
  })
}

test "a request doesn't stand in the way of deleting its quilt" {
  play(() => {
    circle = start_trading()
    call = Server.trades.accept(circle.quilt, circle.ask_for_star())
    progress = Progress { name: "Spring", block_count: 3 }
    circle.cora.send(Server.planning.delete(circle.quilt, Seen.of(progress)))
    expect circle.ann.send(call) fails e and e.message == "That request has ended."
  })
}

test "finishing a quilt ends its requests, and no trade is asked for until it's reopened" {
  play(() => {
    circle = start_trading()
    circle.lay(at(1, 2), "Star", :half)
    circle.lay(at(2, 2), "Boat")
    terms = Terms { ..circle.tree_for_star(), other: at(1, 1), got: circle.pick("Heart") }
    _ = circle.ask(terms)
    circle.finish()
    expect circle.bo.send(circle.proposing(circle.bo, terms)) fails e and e.kind is :forbidden
    circle.reopen()
    expect circle.requests().is_empty()
  })
}
