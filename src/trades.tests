import tasks
import server/scenarios { anonymous, kill, start }
import ../share/layout { at }
import ../share/trade { gist, ticket_block }
import ./account { coordinator, joined }
import ./arranging { placing, taking_out }
import ./main { play }
import ./people { id_of }
import ./planning { Progress, start_quilt }
import ./trading { Trading, start_trading, untraded }
import ./blocks

with scenarios

// ## Asking

test "a request moves nothing, and only the circle sees it" {
  play(() => {
    spring = start_trading()
    _ = spring.ask_for_star()
    expect spring.blocks() == untraded and spring.notes().is_empty()
    expect spring.requests().map(it => (it.asker, it.asked, gist(it.trade), it.hold))
      == [("Bo", "Ann", "Star turned right for Boat as made", none)]
    expect joined("mal").send(Server.trades.list(spring.quilt)) fails e and e.code == "waiting"
    expect anonymous().send(Server.trades.list(spring.quilt)) fails e and e.kind is :signed_out
  })
}

test "a trade that doesn't fit isn't asked for or made" {
  play(() => {
    spring = start_trading()
    if each(false, true) { spring.replan(2, ["Bo", "Bo"]) }
    star = spring.for_boat("Star", :right)
    refusals: List<(Terms, Text)> = [
      (spring.for_boat("Star"), "Green would meet itself in row 2, between columns 1 and 2."),
      (spring.for_boat("Star", :left), "Gold would meet itself in column 2, between rows 1 and 2."),
      (spring.for_boat("Heart", :half), "Heart has to stay upright."),
      (Terms { ..star, given: spring.pick("Boat", :half) }, "Boat has to stay upright."),
      (Terms { ..star, given: spring.pick("Star") }, "It's in row 1 of Spring."),
      (Terms { ..star, other_was: :half }, "no longer lies upside down in row 1, column 2."),
      (Terms { ..star, other: at(1, 1) }, "Star no longer lies as made in row 1, column 1."),
      (Terms { ..star, own: at(2, 1) }, "There's now a block in row 2, column 1."),
      (Terms { ..star, own_was: :as_made }, "Boat no longer lies as made in row 2, column 2."),
      (Terms { ..star, other: at(3, 1) }, "no longer part of the quilt."),
      (Terms { ..star, own: at(2, 3) }, "no longer part of the quilt."),
      (
        Terms { ..spring.tree_for_star(), other: at(2, 1), got: spring.pick("Tree") },
        "two places.",
      ),
      (Terms { ..star, given: Pick { block_id: "gone", turn: :as_made } }, "has been removed."),
    ]

    for (terms, reason) in refusals {
      expect spring.bo.send(spring.proposing(spring.bo, terms)) fails e
        and e.message.ends_with(reason)
    }

    expect spring.blocks() == untraded and spring.requests().is_empty()
  })
}

test "a member only asks for their own place, and of a row that someone arranges" {
  play(() => {
    spring = start_trading()
    terms = spring.for_boat("Star", :right)
    for member in [spring.ann, spring.dot, coordinator()] {
      expect member.send(spring.proposing(member, terms)) fails e and e.kind is :forbidden
    }

    spring.replan(2, ["", "Bo"])
    expect spring.bo.send(spring.proposing(spring.bo, terms)) fails e
      and e.message == "Nobody arranges row 1, so there's nobody to ask."
  })
}

test "a page that's behind doesn't ask a row's new arranger, or trade when it meant to ask" {
  play(() => {
    spring = start_trading()
    call = spring.proposing(spring.bo, spring.for_boat("Star", :right))
    spring.replan(2, [each("Dot", "Bo"), "Bo"])
    expect spring.bo.send(call) fails e and e.message.starts_with("Row 1 has just changed hands.")
    expect spring.blocks() == untraded and spring.requests().is_empty()
  })
}

test "a trade between a member's own places is made at once, with no request and no note" {
  play(() => {
    spring = start_trading()
    spring.bo.send(spring.proposing(spring.bo, spring.for_boat("Tree")))
    expect spring.blocks() == "Heart, Star, Boat, Tree |"
    expect spring.requests().is_empty() and spring.notes().is_empty()
  })
}

test "asking again replaces a place's request, and several places may want one block" {
  play(() => {
    spring = start_trading()
    _ = (
      spring.ask_for_star(),
      spring.ask(spring.tree_for_star()),
      spring.ask(spring.for_boat("Star", :half)),
    )
    expect spring.requests().map(it => gist(it.trade))
      == ["Star turned right for Tree as made", "Star upside down for Boat as made"]
  })
}

test "only the asker or a coordinator withdraws a request, which leaves no note" {
  play(() => {
    spring = start_trading()
    (earlier, request) = (spring.ask_for_star(), spring.ask_for_star())
    withdrawal = Server.trades.withdraw(spring.quilt, request)
    for member in [spring.ann, spring.dot] {
      expect member.send(withdrawal) fails e and e.kind is :forbidden
    }

    member = if each(true, false) { spring.bo } else { coordinator() }
    expect member.send(Server.trades.withdraw(spring.quilt, earlier)) fails _
    expect spring.requests().size == 1
    member.send(withdrawal)
    expect spring.requests().is_empty() and spring.notes().is_empty()
    expect spring.blocks() == untraded
  })
}

// ## Answering

const star_for_boat =
  "Bo's trade: Star to row 2, column 2, turned right, and Boat to row 1, column 2, as made."

const after_the_trade = "Heart, Boat, Tree, Star turned right |"

test "accepting moves both blocks and leaves one note, even if the server crashes or its disk fails" {
  play(() => {
    spring = start_trading()
    call = Server.trades.accept(spring.quilt, spring.ask_for_star())
    same_call = spring.ann.with_header("idempotency-key", "first")
    _ = simulate(() => same_call.post_call(call))
    expect [(untraded, 1, 0), (after_the_trade, 0, 1)].has(
      (spring.blocks(), spring.requests().size, spring.notes().size)
    )
    same_call.send(call)
    kill()
    start([])
    expect spring.ann.send(call) fails e and e.message == "That request has ended."
    expect spring.blocks() == after_the_trade and spring.requests().is_empty()
    expect spring.notes() == ["Ann: I accepted {star_for_boat}"]
  })
}

test "only the one who is asked answers, and declining moves nothing and leaves a note" {
  play(() => {
    spring = start_trading()
    request = spring.ask_for_star()
    for member in [spring.bo, spring.dot, coordinator(), joined("mal")] {
      expect member.send(Server.trades.accept(spring.quilt, request)) fails e
        and e.kind is :forbidden
      expect member.send(Server.trades.decline(spring.quilt, request)) fails e
        and e.kind is :forbidden
    }

    spring.ann.send(Server.trades.decline(spring.quilt, request))
    expect spring.blocks() == untraded and spring.requests().is_empty()
    expect spring.notes() == ["Ann: I declined {star_for_boat}"]
  })
}

test "an answer is refused if its request has been replaced, or its terms aren't the asker's" {
  play(() => {
    spring = start_trading()
    (earlier, later) = (spring.ask_for_star(), spring.ask(spring.for_boat("Heart")))
    forged = Seen.of(Request { ..later.value, terms: earlier.value.terms })
    for request in [earlier, forged] {
      expect spring.ann.send(Server.trades.accept(spring.quilt, request)) fails e
        and e.kind is :invalid
      expect spring.ann.send(Server.trades.decline(spring.quilt, request)) fails e
        and e.kind is :invalid
    }

    expect spring.blocks() == untraded and spring.notes().is_empty()
    expect spring.requests().map(it => gist(it.trade)) == ["Heart as made for Boat as made"]
  })
}

test "a trade is accepted though its asker has been disabled" {
  play(() => {
    (spring, cora) = (start_trading(), coordinator())
    request = spring.ask_for_star()
    cora.send(Server.people.set_disabled(id_of(cora, "Bo"), true))
    spring.ann.send(Server.trades.accept(spring.quilt, request))
    expect spring.blocks() == after_the_trade
  })
}

test "a clash elsewhere doesn't hold up a trade" {
  play(() => {
    spring = start_trading()
    spring.correct("Tree", design => { design.edges.top = 1 })
    spring.ann.send(Server.trades.accept(spring.quilt, spring.ask_for_star()))
    expect spring.blocks() == after_the_trade and spring.layout().clashes().size == 1
  })
}

// ## On hold

test "a request is on hold while something is in its way, and can be accepted once that's put back" {
  play(() => {
    spring = start_trading()
    spring.replan(3, ["Ann", "Bo"])
    (call, change) = (Server.trades.accept(spring.quilt, spring.ask_for_star()), each(0..6))
    reason = change_spring(spring, change, true)
    (changed, notes) = (spring.blocks(), spring.notes())
    expect spring.holds() == [reason]
    expect spring.ann.send(call) fails e and e.message.ends_with(reason)
    expect spring.blocks() == changed and spring.notes() == notes

    _ = change_spring(spring, change, false)
    expect spring.holds() == [""]
    spring.ann.send(call)
    expect spring.blocks() == "Heart, Boat, -, Tree, Star turned right, - |"
  })
}

// Makes a change or puts it back, and returns the reason that it gives for a hold.
fn change_spring(spring: Trading, change: Int, is_made: Bool) -> Text {
  boat: Str? = if is_made { "Boat" } else { none }
  match change {
    0 => {
      spring.correct("Tree", it => {
        it.edges.right = if is_made { 2 } else { 3 }
      })

      "Blue would meet itself in row 2, between columns 1 and 2."
    }
    1 => {
      spring.correct("Boat", it => {
        it.edges.left = if is_made { 1 } else { 2 }
      })

      "Red would meet itself in row 1, between columns 1 and 2."
    }
    2 => {
      spring.correct("Star", it => { it.is_upright = is_made })
      "Star has to stay upright."
    }
    3 => {
      spring.lay(at(1, 2), "Star", if is_made { :half } else { :as_made })
      "Star no longer lies as made in row 1, column 2."
    }
    4 => {
      spring.lay(at(2, 2), boat)
      "There's now a block in row 2, column 2."
    }
    else => {
      spring.lay(at(1, 3), boat)
      "Boat has left the basket. It's in row 1 of Spring."
    }
  }
}

test "a request is on hold while the asker's block is turned, and can be declined or withdrawn" {
  play(() => {
    spring = start_trading()
    spring.correct("Tree", it => { it.is_upright = false })
    request = spring.ask(spring.tree_for_star())
    spring.lay(at(2, 1), "Tree", :half)
    expect spring.holds() == ["Tree no longer lies as made in row 2, column 1."]
    expect spring.ann.send(Server.trades.accept(spring.quilt, request)) fails _
    if each(true, false) {
      spring.ann.send(Server.trades.decline(spring.quilt, request))
    } else {
      spring.bo.send(Server.trades.withdraw(spring.quilt, request))
    }

    expect spring.requests().is_empty()
  })
}

test "Boat is placed in another quilt just as its trade is accepted, and just one of them succeeds" {
  play(() => {
    spring = start_trading()
    (summer, boat) = (start_quilt(1, ["Dot"]), spring.id("Boat"))
    accepting = Server.trades.accept(spring.quilt, spring.ask_for_star())
    var moves = [(copy spring.ann, accepting), (copy spring.dot, placing(summer, at(1, 1), boat))]
    if each(false, true) { moves.reverse() }
    replies = simulate(only: [], () => tasks.map_index(2, i => moves[i].0.post_call(moves[i].1)))
    expect replies.map(it => it.status()).sorted() == [200, 400]
    if not spring.dot.send(Server.quilts.one(summer)).layout.pieces.is_empty() {
      expect spring.blocks() == "Heart, Star, Tree, - |" and spring.notes().is_empty()
      expect spring.holds()[0].starts_with("Boat has left the basket.")
      spring.dot.send(taking_out(summer, at(1, 1), boat))
      spring.ann.send(accepting)
    }

    expect spring.blocks() == after_the_trade and spring.notes().size == 1
  })
}

test "of two requests for one block that are accepted together, one is made and one is on hold" {
  play(() => {
    spring = start_trading()
    requests = [spring.ask_for_star(), spring.ask(spring.tree_for_star())]
    replies = simulate(only: [], () => {
      tasks.map(requests, it => spring.ann.post_call(Server.trades.accept(spring.quilt, it)))
    })

    expect spring.blocks()
      == if replies[0].status() == 200 {
        after_the_trade
      } else {
        "Heart, Tree, Star turned right, - | Boat"
      }

    expect spring.holds() == ["Star no longer lies as made in row 1, column 2."]
    expect spring.notes().size == 1
  })
}

// ## Ending for good

test "a request ends when either row changes hands, even if it's given back" {
  play(() => {
    spring = start_trading()
    call = Server.trades.accept(spring.quilt, spring.ask_for_star())
    spring.replan(2, each(["Dot", "Bo"], ["Ann", "Dot"], ["", "Bo"], ["Bo", "Ann"], ["Bo", "Bo"]))
    spring.replan(2, ["Ann", "Bo"])
    expect spring.requests().is_empty()
    expect spring.ann.send(call) fails e and e.message == "That request has ended."
    expect spring.blocks() == untraded and spring.notes().is_empty()
  })
}

test "a request ends when either place is cut off, and stays through other changes of plan" {
  play(() => {
    spring = start_trading()
    _ = spring.ask(
      each(spring.for_boat("Star", :right), spring.for_boat("Heart"), spring.tree_for_star())
    )
    spring.replan(2, ["Ann", "Bo"], name: "Summer")
    spring.replan(3, ["Ann", "Bo", "Dot"])
    spring.replan(2, ["Ann", "Bo", ""])
    expect spring.holds() == [""]
    if each(true, false) { spring.replan(1, ["Ann", "Bo"]) } else { spring.replan(2, ["Ann"]) }
    spring.replan(2, ["Ann", "Bo"])
    expect spring.requests().is_empty() and spring.notes().is_empty()
  })
}

test "a request ends when either of its blocks is removed, and another's stays" {
  play(() => {
    (spring, name) = (start_trading(), each("Boat", "Heart"))
    (_, other) = (spring.ask(spring.for_boat("Heart")), spring.ask(spring.tree_for_star()))
    spring.lay(at(1, 1), none)
    spring.dot.send(Server.blocks.remove(spring.id(name), Seen.of(ticket_block(name).design)))
    expect spring.requests().map(it => it.request) == [other.value] and spring.notes().is_empty()
  })
}

test "a request doesn't stand in the way of deleting its quilt" {
  play(() => {
    spring = start_trading()
    call = Server.trades.accept(spring.quilt, spring.ask_for_star())
    progress = Progress { name: "Spring", block_count: 3 }
    coordinator().send(Server.planning.delete(spring.quilt, Seen.of(progress)))
    expect spring.ann.send(call) fails e and e.message == "That request has ended."
  })
}

test "finishing a quilt ends its requests, and no trade is asked for until it's reopened" {
  play(() => {
    (spring, cora) = (start_trading(), coordinator())
    spring.lay(at(1, 2), "Star", :half)
    spring.lay(at(2, 2), "Boat")
    terms = Terms { ..spring.tree_for_star(), other: at(1, 1), got: spring.pick("Heart") }
    _ = spring.ask(terms)
    cora.send(Server.planning.finish(spring.quilt, Seen.of(spring.layout())))
    expect spring.bo.send(spring.proposing(spring.bo, terms)) fails e and e.kind is :forbidden
    cora.send(Server.planning.reopen(spring.quilt))
    expect spring.requests().is_empty()
  })
}
