import calls { ExportCall }
import tasks
import server/scenarios { TestClient, anonymous, kill, start }
import ../share/block { Turn }
import ../share/layout { at }
import ./account { joined }
import ./blocks { add_block, add_nine_fabrics }
import ./circle { start_empty }
import ./main { play }
import ./people { invited }
import ./planning { start_quilt }
import ./quilts

with scenarios

pub fn placing(quilt: Str, spot: Spot, block_id: Str, turn: Turn = :as_made) -> ExportCall<()> {
  Server.arranging.arrange(quilt, [Step { spot, now: Pick { block_id, turn } }], [])
}

pub fn taking_out(quilt: Str, spot: Spot, block_id: Str) -> ExportCall<()> {
  Server.arranging.arrange(quilt, [Step { spot, was: Pick { block_id, turn: :as_made } }], [])
}

fn new_pick(maker: TestClient, digits: Int) -> Pick {
  Pick { block_id: add_block(maker, digits), turn: :as_made }
}

test "a member places, swaps and takes out blocks, and the basket has the rest" {
  play(() => {
    circle = start_empty()
    (one, two, _) =
      (add_block(circle.bo, 1234), add_block(circle.ann, 5678), add_block(circle.ann, 9999))
    circle.ann.send(placing(circle.quilt, at(1, 1), one))
    circle.ann.send(placing(circle.quilt, at(1, 3), two))
    expect circle.names() == "1234 - 5678 - - -"
    expect circle.bo.send(Server.arranging.basket()).map(block => block.design.name) == ["9999"]

    (first, second) =
      (Pick { block_id: one, turn: :as_made }, Pick { block_id: two, turn: :as_made })
    swap = [
      Step { spot: at(1, 1), was: first, now: second },
      Step { spot: at(1, 3), was: second, now: first },
    ]

    circle.ann.send(Server.arranging.arrange(circle.quilt, swap, []))
    circle.ann.send(taking_out(circle.quilt, at(1, 1), two))
    expect circle.names() == "- - 1234 - - -"
      and circle.bo.send(Server.arranging.basket()).size == 2
  })
}

test "nobody arranges another's row, not even a coordinator or the block's maker" {
  play(() => {
    circle = start_empty()
    (placed, spare) = (add_block(circle.bo, 1234), add_block(circle.bo, 5678))
    circle.ann.send(placing(circle.quilt, at(1, 1), placed))
    for call in [
      placing(circle.quilt, at(1, 3), spare),
      taking_out(circle.quilt, at(1, 1), placed),
    ] {
      expect circle.bo.send(call) fails e and e.message == "Row 1 isn't yours to arrange."
      expect circle.cora.send(call) fails e and e.kind is :forbidden
      expect anonymous().send(call) fails e and e.kind is :signed_out
    }

    expect joined("mal").send(placing(circle.quilt, at(1, 3), spare)) fails e
      and e.code == "waiting"

    // Bo can't get at it by saying that it's in his own row.
    expect circle.bo.send(taking_out(circle.quilt, at(2, 1), placed)) fails e and e.kind is :invalid
    expect circle.names() == "1234 - - - - -"
  })
}

test "four members pick one block together, and just one of them gets it" {
  play(() => {
    names: [Str] = ["ann", "bo", "cy", "di"]
    members = names.map(name => invited(name).0)
    add_nine_fabrics(members[0])
    (quilt, block) = (start_quilt(1, names), add_block(members[0], 1234))
    replies = simulate(only: [], () => {
      tasks.map_index(4, i => members[i].post_call(placing(quilt, at(i + 1, 1), block)))
    })

    expect replies.count(reply => reply.status() == 200) == 1
    expect replies.count(reply => reply.contains("1234 has just been taken")) == 3
    expect members[0].send(Server.quilts.one(quilt)).layout.pieces.size == 1
  })
}

test "a block can't be in two quilts, or twice in one call" {
  play(() => {
    circle = start_empty()
    (block, other_quilt) = (add_block(circle.ann, 1234), start_quilt(1, ["Ann"]))
    pick = Pick { block_id: block, turn: :as_made }
    twice = [Step { spot: at(1, 1), now: pick }, Step { spot: at(1, 3), now: pick }]
    expect circle.ann.send(Server.arranging.arrange(circle.quilt, twice, [])) fails e
      and e.kind is :invalid
    expect circle.names() == "- - - - - -"

    circle.bo.send(placing(circle.quilt, at(2, 3), block))
    expect circle.ann.send(placing(other_quilt, at(1, 1), block)) fails e
      and e.message == "1234 has just been taken. It's in row 2 of Spring."
  })
}

test "a block can't go on top of another, off the quilt, or on its side if it's upright" {
  play(() => {
    circle = start_empty()
    (first, house) = (add_block(circle.ann, 1234), add_block(circle.ann, 5678, is_upright: true))
    circle.ann.send(placing(circle.quilt, at(1, 1), first))
    expect circle.ann.send(placing(circle.quilt, at(1, 1), house)) fails e
      and e.message == "Row 1, column 1 has just been filled."
    for spot in [at(1, 4), at(3, 1)] {
      expect circle.ann.send(placing(circle.quilt, spot, house)) fails e
        and e.message == "That place is no longer part of the quilt."
    }

    for turn in [Turn.right, :half, :left] {
      expect circle.ann.send(placing(circle.quilt, at(1, 2), house, turn)) fails e
        and e.message == "5678 has to stay upright."
    }

    expect circle.ann.send(placing(circle.quilt, at(1, 2), "gone")) fails e and e.kind is :not_found
    circle.ann.send(placing(circle.quilt, at(1, 2), house))
  })
}

test "neighbors who place blocks together don't make a clash between them" {
  play(() => {
    circle = start_empty()
    above = placing(circle.quilt, at(1, 2), add_block(circle.ann, 1234))
    below = placing(circle.quilt, at(2, 2), add_block(circle.bo, 5673), :right)
    moves = [(copy circle.ann, above), (copy circle.bo, below)]
    replies = simulate(only: [], () => tasks.map_index(2, i => moves[i].0.post_call(moves[i].1)))
    expect replies.count(reply => reply.status() == 200) == 1
    expect replies.count(reply => reply.contains("Gold would now meet itself")) == 1
  })
}

test "a member may make a clash that they've accepted, and it doesn't hold up other changes" {
  play(() => {
    circle = start_empty()
    circle.place_new(at(1, 1), 1234)
    step = Step {
      spot: at(2, 1),
      now: Pick { block_id: add_block(circle.bo, 3567), turn: :as_made },
    }

    clash = Clash { first: at(1, 1), second: at(2, 1), fabric: 3 }
    another = Clash { ..clash, fabric: 4 }
    expect circle.bo.send(Server.arranging.arrange(circle.quilt, [step], [another])) fails _
    circle.bo.send(Server.arranging.arrange(circle.quilt, [step], [clash]))
    circle.place_new(at(1, 2), 8888)
    expect circle.layout().clashes() == [clash]
  })
}

test "a block isn't swapped into a clash that a neighbor has just made on the same seam" {
  play(() => {
    circle = start_empty()
    (first, second, below) =
      (new_pick(circle.ann, 1234), new_pick(circle.ann, 5637), new_pick(circle.ann, 3888))
    circle.ann.send(placing(circle.quilt, at(1, 1), first.block_id))
    circle.ann.send(placing(circle.quilt, at(1, 3), second.block_id))
    clash = Clash { first: at(1, 1), second: at(2, 1), fabric: 3 }
    circle.bo.send(
      Server.arranging.arrange(circle.quilt, [Step { spot: at(2, 1), now: below }], [clash])
    )

    // Ann's page doesn't show Bo's block yet.
    swap = [
      Step { spot: at(1, 1), was: first, now: second },
      Step { spot: at(1, 3), was: second, now: first },
    ]

    expect circle.ann.send(Server.arranging.arrange(circle.quilt, swap, [])) fails e
      and e.message.contains("Gold would now meet itself")
    circle.ann.send(Server.arranging.arrange(circle.quilt, swap, [clash]))
  })
}

test "a block is placed once, and stays, even if the server crashes or its disk fails" {
  play(() => {
    circle = start_empty()
    call = placing(circle.quilt, at(1, 2), add_block(circle.ann, 1234))
    same_call = circle.ann.with_header("idempotency-key", "first")
    _ = simulate(() => same_call.post_call(call))
    same_call.send(call)
    kill()
    start([])
    expect circle.names() == "- 1234 - - - -"
  })
}
