import server/scenarios { anonymous }
import ../share/layout { at }
import ../share/trade { gist }
import ./account { coordinator, joined }
import ./main { play }
import ./trading { start_trading, untraded }

with scenarios

// ## Asking

test "a request moves nothing, and only the circle sees it" {
  play(() => {
    spring = start_trading()
    _ = spring.ask_for_star()
    expect spring.blocks() == untraded and spring.notes().is_empty()
    expect spring.requests().map(it => (it.asker, it.asked, gist(it.trade), it.hold))
      == [("Bo", "Ann", "Star turned right for Boat as made", none)]
    expect joined("mal").send(Server.trades.list(spring.quilt)) fails e and e.code == "waiting"
    expect anonymous().send(Server.trades.list(spring.quilt)) fails e and e.kind is :signed_out
  })
}

test "a trade that doesn't fit isn't asked for or made" {
  play(() => {
    spring = start_trading()
    if each(false, true) { spring.replan(2, ["Bo", "Bo"]) }
    star = spring.for_boat("Star", :right)
    refusals: List<(Terms, Text)> = [
      (spring.for_boat("Star"), "Green would meet itself in row 2, between columns 1 and 2."),
      (spring.for_boat("Star", :left), "Gold would meet itself in column 2, between rows 1 and 2."),
      (spring.for_boat("Heart", :half), "Heart has to stay upright."),
      (Terms { ..star, given: spring.pick("Boat", :half) }, "Boat has to stay upright."),
      (Terms { ..star, given: spring.pick("Star") }, "It's in row 1 of Spring."),
      (Terms { ..star, other_was: :half }, "no longer lies upside down in row 1, column 2."),
      (Terms { ..star, other: at(1, 1) }, "Star no longer lies as made in row 1, column 1."),
      (Terms { ..star, own: at(2, 1) }, "There's now a block in row 2, column 1."),
      (Terms { ..star, own_was: :as_made }, "Boat no longer lies as made in row 2, column 2."),
      (Terms { ..star, other: at(3, 1) }, "no longer part of the quilt."),
      (Terms { ..star, own: at(2, 3) }, "no longer part of the quilt."),
      (
        Terms { ..spring.tree_for_star(), other: at(2, 1), got: spring.pick("Tree") },
        "two places.",
      ),
      (Terms { ..star, given: Pick { block_id: "gone", turn: :as_made } }, "has been removed."),
    ]

    for (terms, reason) in refusals {
      expect spring.bo.send(spring.proposing(spring.bo, terms)) fails e
        and e.message.ends_with(reason)
    }

    expect spring.blocks() == untraded and spring.requests().is_empty()
  })
}

test "a member only asks for their own place, and of a row that someone arranges" {
  play(() => {
    spring = start_trading()
    terms = spring.for_boat("Star", :right)
    for member in [spring.ann, spring.dot, coordinator()] {
      expect member.send(spring.proposing(member, terms)) fails e and e.kind is :forbidden
    }

    spring.replan(2, ["", "Bo"])
    expect spring.bo.send(spring.proposing(spring.bo, terms)) fails e
      and e.message == "Nobody arranges row 1, so there's nobody to ask."
  })
}

test "a page that's behind doesn't ask a row's new arranger, or trade when it meant to ask" {
  play(() => {
    spring = start_trading()
    call = spring.proposing(spring.bo, spring.for_boat("Star", :right))
    spring.replan(2, [each("Dot", "Bo"), "Bo"])
    expect spring.bo.send(call) fails e and e.message.starts_with("Row 1 has just changed hands.")
    expect spring.blocks() == untraded and spring.requests().is_empty()
  })
}

test "a trade between a member's own places is made at once, with no request and no note" {
  play(() => {
    spring = start_trading()
    spring.bo.send(spring.proposing(spring.bo, spring.for_boat("Tree")))
    expect spring.blocks() == "Heart, Star, Boat, Tree |"
    expect spring.requests().is_empty() and spring.notes().is_empty()
  })
}

test "asking again replaces a place's request, and several places may want one block" {
  play(() => {
    spring = start_trading()
    _ = (
      spring.ask_for_star(),
      spring.ask(spring.tree_for_star()),
      spring.ask(spring.for_boat("Star", :half)),
    )
    expect spring.requests().map(it => gist(it.trade))
      == ["Star turned right for Tree as made", "Star upside down for Boat as made"]
  })
}

test "only the asker or a coordinator withdraws a request, which leaves no note" {
  play(() => {
    spring = start_trading()
    (earlier, request) = (spring.ask_for_star(), spring.ask_for_star())
    withdrawal = Server.trades.withdraw(spring.quilt, request)
    for member in [spring.ann, spring.dot] {
      expect member.send(withdrawal) fails e and e.kind is :forbidden
    }

    member = if each(true, false) { spring.bo } else { coordinator() }
    expect member.send(Server.trades.withdraw(spring.quilt, earlier)) fails _
    expect spring.requests().size == 1
    member.send(withdrawal)
    expect spring.requests().is_empty() and spring.notes().is_empty()
    expect spring.blocks() == untraded
  })
}
