import calls { ExportCall }
import tasks
import test_tabs { BrowserTab }
import server/scenarios { TestClient, anonymous, kill, start }
import ../share/block { Turn }
import ../share/layout { at }
import ./account { coordinator, joined }
import ./blocks { add_block, add_nine_fabrics }
import ./main { play }
import ./people { invited }
import ./planning { start_quilt }
import ./quilts

with scenarios

// A quilt of two rows and three columns. Ann arranges the first row, and Bo the second.
pub data Bee { ann: TestClient, bo: TestClient, quilt: Text }

pub fn start_bee() -> Bee {
  ((ann, _), (bo, _)) = (invited("ann"), invited("bo"))
  add_nine_fabrics(ann)
  Bee { ann, bo, quilt: start_quilt(3, ["ann", "bo"]) }
}

pub fn placing(quilt: Str, spot: Spot, block_id: Str, turn: Turn = :as_made) -> ExportCall<()> {
  Server.arranging.arrange(quilt, [Step { spot, now: Pick { block_id, turn } }], [])
}

pub fn taking_out(quilt: Str, spot: Spot, block_id: Str) -> ExportCall<()> {
  Server.arranging.arrange(quilt, [Step { spot, was: Pick { block_id, turn: :as_made } }], [])
}

pub fn Bee.open(self, member: TestClient) -> BrowserTab { member.open_tab("/quilts/{@quilt}") }

fn Bee.new_pick(self, digits: Int) -> Pick {
  Pick { block_id: add_block(@ann, digits), turn: :as_made }
}

// The name of the block at each place, in reading order, with "-" for an empty one.
pub fn Bee.names(self) -> Text {
  layout = @ann.send(Server.quilts.one(@quilt)).layout
  layout.grid.spots()
    .map(spot => Text(layout.pieces.get(spot)?.block.design.name else "-"))
    .join(" ")
}

test "a member places, swaps and takes out blocks, and the basket has the rest" {
  play(() => {
    bee = start_bee()
    (one, two, _) = (add_block(bee.bo, 1234), add_block(bee.ann, 5678), add_block(bee.ann, 9999))
    bee.ann.send(placing(bee.quilt, at(1, 1), one))
    bee.ann.send(placing(bee.quilt, at(1, 3), two))
    expect bee.names() == "1234 - 5678 - - -"
    expect bee.bo.send(Server.arranging.basket()).map(block => block.design.name) == ["9999"]

    (first, second) =
      (Pick { block_id: one, turn: :as_made }, Pick { block_id: two, turn: :as_made })
    swap = [
      Step { spot: at(1, 1), was: first, now: second },
      Step { spot: at(1, 3), was: second, now: first },
    ]

    bee.ann.send(Server.arranging.arrange(bee.quilt, swap, []))
    bee.ann.send(taking_out(bee.quilt, at(1, 1), two))
    expect bee.names() == "- - 1234 - - -" and bee.bo.send(Server.arranging.basket()).size == 2
  })
}

test "nobody arranges another's row, not even a coordinator or the block's maker" {
  play(() => {
    bee = start_bee()
    (placed, spare) = (add_block(bee.bo, 1234), add_block(bee.bo, 5678))
    bee.ann.send(placing(bee.quilt, at(1, 1), placed))
    for call in [placing(bee.quilt, at(1, 3), spare), taking_out(bee.quilt, at(1, 1), placed)] {
      expect bee.bo.send(call) fails e and e.message == "Row 1 isn't yours to arrange."
      expect coordinator().send(call) fails e and e.kind is :forbidden
      expect anonymous().send(call) fails e and e.kind is :signed_out
    }

    expect joined("mal").send(placing(bee.quilt, at(1, 3), spare)) fails e and e.code == "waiting"

    // Bo can't get at it by saying that it's in his own row.
    expect bee.bo.send(taking_out(bee.quilt, at(2, 1), placed)) fails e and e.kind is :invalid
    expect bee.names() == "1234 - - - - -"
  })
}

test "four members pick one block together, and just one of them gets it" {
  play(() => {
    names: [Str] = ["ann", "bo", "cy", "di"]
    members = names.map(name => invited(name).0)
    add_nine_fabrics(members[0])
    (quilt, block) = (start_quilt(1, names), add_block(members[0], 1234))
    replies = simulate(only: [], () => {
      tasks.map_index(4, i => members[i].post_call(placing(quilt, at(i + 1, 1), block)))
    })

    expect replies.count(reply => reply.status() == 200) == 1
    expect replies.count(reply => reply.contains("1234 has just been taken")) == 3
    expect members[0].send(Server.quilts.one(quilt)).layout.pieces.size == 1
  })
}

test "a block can't be in two quilts, or twice in one request" {
  play(() => {
    bee = start_bee()
    (block, other_quilt) = (add_block(bee.ann, 1234), start_quilt(1, ["ann"]))
    pick = Pick { block_id: block, turn: :as_made }
    twice = [Step { spot: at(1, 1), now: pick }, Step { spot: at(1, 3), now: pick }]
    expect bee.ann.send(Server.arranging.arrange(bee.quilt, twice, [])) fails e
      and e.kind is :invalid
    expect bee.names() == "- - - - - -"

    bee.bo.send(placing(bee.quilt, at(2, 3), block))
    expect bee.ann.send(placing(other_quilt, at(1, 1), block)) fails e
      and e.message == "1234 has just been taken. It's in row 2 of Spring."
  })
}

test "a block can't go on top of another, off the quilt, or on its side if it's upright" {
  play(() => {
    bee = start_bee()
    (first, house) = (add_block(bee.ann, 1234), add_block(bee.ann, 5678, is_upright: true))
    bee.ann.send(placing(bee.quilt, at(1, 1), first))
    expect bee.ann.send(placing(bee.quilt, at(1, 1), house)) fails e
      and e.message == "Row 1, column 1 has just been filled."
    for spot in [at(1, 4), at(3, 1)] {
      expect bee.ann.send(placing(bee.quilt, spot, house)) fails e
        and e.message == "That place is no longer part of the quilt."
    }

    for turn in [Turn.right, :half, :left] {
      expect bee.ann.send(placing(bee.quilt, at(1, 2), house, turn)) fails e
        and e.message == "5678 has to stay upright."
    }

    expect bee.ann.send(placing(bee.quilt, at(1, 2), "gone")) fails e and e.kind is :not_found
    bee.ann.send(placing(bee.quilt, at(1, 2), house))
  })
}

test "neighbors who place blocks together don't make a clash between them" {
  play(() => {
    bee = start_bee()
    above = placing(bee.quilt, at(1, 2), add_block(bee.ann, 1234))
    below = placing(bee.quilt, at(2, 2), add_block(bee.bo, 5673), :right)
    moves = [(copy bee.ann, above), (copy bee.bo, below)]
    replies = simulate(only: [], () => tasks.map_index(2, i => moves[i].0.post_call(moves[i].1)))
    expect replies.count(reply => reply.status() == 200) == 1
    expect replies.count(reply => reply.contains("Gold would now meet itself")) == 1
  })
}

test "a member may make a clash that they've accepted, and it doesn't hold up other changes" {
  play(() => {
    bee = start_bee()
    bee.ann.send(placing(bee.quilt, at(1, 1), add_block(bee.ann, 1234)))
    step = Step { spot: at(2, 1), now: Pick { block_id: add_block(bee.bo, 3567), turn: :as_made } }
    clash = Clash { first: at(1, 1), second: at(2, 1), fabric: 3 }
    another = Clash { ..clash, fabric: 4 }
    expect bee.bo.send(Server.arranging.arrange(bee.quilt, [step], [another])) fails _
    bee.bo.send(Server.arranging.arrange(bee.quilt, [step], [clash]))
    bee.ann.send(placing(bee.quilt, at(1, 2), add_block(bee.ann, 8888)))
    expect bee.ann.send(Server.quilts.one(bee.quilt)).layout.clashes() == [clash]
  })
}

test "a block isn't swapped into a clash that a neighbor has just made on the same seam" {
  play(() => {
    bee = start_bee()
    (first, second, below) = (bee.new_pick(1234), bee.new_pick(5637), bee.new_pick(3888))
    bee.ann.send(placing(bee.quilt, at(1, 1), first.block_id))
    bee.ann.send(placing(bee.quilt, at(1, 3), second.block_id))
    clash = Clash { first: at(1, 1), second: at(2, 1), fabric: 3 }
    bee.bo.send(Server.arranging.arrange(bee.quilt, [Step { spot: at(2, 1), now: below }], [clash]))

    // Ann's page doesn't show Bo's block yet.
    swap = [
      Step { spot: at(1, 1), was: first, now: second },
      Step { spot: at(1, 3), was: second, now: first },
    ]

    expect bee.ann.send(Server.arranging.arrange(bee.quilt, swap, [])) fails e
      and e.message.contains("Gold would now meet itself")
    bee.ann.send(Server.arranging.arrange(bee.quilt, swap, [clash]))
  })
}

test "a block is placed once, and stays, even if the server crashes or its disk fails" {
  play(() => {
    bee = start_bee()
    call = placing(bee.quilt, at(1, 2), add_block(bee.ann, 1234))
    same_call = bee.ann.with_header("idempotency-key", "first")
    _ = simulate(() => same_call.post_call(call))
    same_call.send(call)
    kill()
    start([])
    expect bee.names() == "- 1234 - - - -"
  })
}
