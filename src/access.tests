import calls { Edit, Seen }
import server/access_test { Customer }
import server/scenarios { TestClient, anonymous }
import server/two_worlds
import ../share/block { Design, Edges, Pattern, Turn }
import ../share/layout { Clash, at }
import ../share/steps { Pick, Step }
import ../share/trade { Terms }
import ./account { coordinator, joined }
import ./arranging { placing }
import ./blocks { QuiltClash, add_block }
import ./circle { start_empty }
import ./fabrics { solid }
import ./main { play }
import ./notes
import ./people { invited }
import ./planning { Progress, start_quilt }
import ./quilts
import ./state { Request }
import ./trades

// This fails if a member can use what's only for coordinators, or if someone who hasn't been let in
// can use anything but their own account. It finds each export by itself. The circle shares all of
// its rows, so what one member can do to another's is tested beside each feature.
test "each route refuses the people that it isn't for" with scenarios {
  set_time_limit(5m)
  access_test.run(play, set_up_users, [:shared("/*")])
}

// These two play a scene twice, changing only a secret, and fail if any route then sends an
// outsider something different.
test "only a coordinator can tell what a member's email address is" with scenarios {
  set_time_limit(5m)
  two_worlds.run(play, worlds => {
    (cora, (bo, _)) = (coordinator(), invited("bo"))
    _ = worlds.secretly_either(
      owner: cora,
      outsiders: [bo, anonymous()],
      () => cora.post_call(Server.people.invite("Ann", "ann@example.com")),
      () => cora.post_call(Server.people.invite("Ann", "amy@example.com")),
    )

    quilt = start_quilt(1, ["bo"])
    trade_with_coordinator(bo, "bo", take_part(bo, "bo"))
    layout = bo.send(Server.quilts.one(quilt)).layout
    expect bo.send(Server.planning.finish(quilt, Seen.of(layout))) fails _
    progress = Progress { name: "Spring", block_count: 0 }
    expect bo.send(Server.planning.delete(quilt, Seen.of(progress))) fails _
  })
}

test "a stranger can't tell that a member has made a block or left a note" with scenarios {
  set_time_limit(5m)
  two_worlds.run(play, worlds => {
    (circle, mal) = (start_empty(), joined("mal"))
    _ = worlds.secretly(owner: circle.ann, outsiders: [mal, anonymous()], () => {
      circle.place_new(at(1, 1), 1234)
      circle.ann.post_call(Server.notes.add(circle.quilt, "It's a surprise for Mal"))
    })

    expect mal.send(Server.fabrics.update(1, Edit.of(solid("Red"), solid("Mine")))) fails _
  })
}

// What a role may use comes after `except`, so a route that's added later is refused too.
const not_for_strangers = """
  /_calls/* except /_calls/account/standing /_calls/account/join /_calls/account/sign_in
  /_calls/account/change_password /_calls/reset/* /_calls/session /_calls/sign_out
  """

// This is called for each of two members, on one server.
fn set_up_users(name: Str) -> Customer {
  ((member, _), stranger, cora) = (invited(name), joined("new-{name}"), coordinator())
  ((leaver, leaver_id), (signed_out, _)) = (invited("left-{name}"), invited("old-{name}"))
  cora.send(Server.people.set_disabled(leaver_id, true))
  expect signed_out.post("/_calls/sign_out", "").status() == 204
  (design, quilt) = (take_part(member, name), start_quilt(2, [name]))
  member.send(Server.notes.add(quilt, "{name} was here"))
  try_each_choice(member, design, quilt)
  trade_with_coordinator(member, name, design)
  finish_and_delete(member, name, design)
  Customer {
    people: [member],
    staff: [cora],
    staff_only: ["/_calls/merging/*", "/_calls/people/*", "/_calls/planning/*"],
    refused: [
      (stranger, not_for_strangers),
      (leaver, not_for_strangers),
      (signed_out, "/_calls/account/standing"),
    ],
  }
}

// Makes each of the calls whose arguments those tests can't make up by themselves, and returns
// a design that the server accepts.
fn take_part(member: TestClient, name: Str) -> Design {
  (red, scrap) = (solid("{name}'s red"), solid("{name}'s scrap"))
  red_id = member.send(Server.fabrics.add(red))
  _ = member.send(Server.fabrics.update(red_id, Edit.of(red, red)))
  member.send(Server.fabrics.remove(member.send(Server.fabrics.add(scrap)), Seen.of(scrap)))

  edges = Edges { top: red_id, right: red_id, bottom: red_id, left: red_id }
  design = Design { name, pattern: :star, edges, center: red_id, is_upright: false }
  _ = member.send(
    Server.blocks.update(member.send(Server.blocks.add(design)), [], Edit.of(design, design))
  )
  member.send(Server.blocks.remove(member.send(Server.blocks.add(design)), Seen.of(design)))
  design
}

// The first test wants to see each pattern, each turn and each part of a step work once.
fn try_each_choice(member: TestClient, design: Design, quilt: Str) {
  block_id = member.send(Server.blocks.add(design))
  clash = Clash { first: at(1, 1), second: at(1, 2), fabric: design.center }
  accepted = List.filled(2, QuiltClash { quilt_id: quilt, clash })
  var saved = copy design
  for pattern in Pattern.all {
    change = Edit.of(saved, Design { ..design, pattern })
    saved = member.send(Server.blocks.update(block_id, accepted, change))
  }

  for turn in Turn.all {
    (spot, pick) = (at(1, 1), Pick { block_id, turn })
    member.send(Server.arranging.arrange(quilt, [Step { spot, now: pick }], [clash, clash]))
    member.send(Server.arranging.arrange(quilt, [Step { spot, was: pick }], []))
  }
}

// Each of the two asks the other. The places only share a corner, so any turns fit.
fn trade_with_coordinator(member: TestClient, name: Str, design: Design) {
  (cora, quilt) = (coordinator(), start_quilt(2, [name, "cora"]))
  ids = List.filled_by(2, _ => member.send(Server.blocks.add(design)))
  (got, given) =
    (Pick { block_id: ids[0], turn: :as_made }, Pick { block_id: ids[1], turn: :as_made })
  member.send(placing(quilt, at(1, 1), given.block_id))
  cora.send(placing(quilt, at(2, 2), got.block_id))
  mine = Terms {
    own: at(1, 1),
    got,
    other: at(2, 2),
    given,
    own_was: :as_made,
    other_was: :as_made,
  }

  hers = Terms { ..mine, own: mine.other, got: given, other: mine.own, given: got }
  member.send(Server.trades.withdraw(quilt, ask(member, quilt, mine)))
  member.send(Server.trades.decline(quilt, ask(cora, quilt, hers)))
  member.send(Server.trades.accept(quilt, ask(cora, quilt, hers)))
}

fn ask(asker: TestClient, quilt: Str, terms: Terms) -> Seen<Request> {
  row = copy asker.send(Server.quilts.one(quilt)).rows[terms.other.row - 1]
  asker.send(Server.trades.propose(quilt, terms, Seen.of(row)))
  Seen.of(asker.send(Server.trades.list(quilt))[0].request)
}

fn finish_and_delete(member: TestClient, name: Str, design: Design) {
  (cora, quilt) = (coordinator(), start_quilt(1, [name]))
  member.send(placing(quilt, at(1, 1), member.send(Server.blocks.add(design))))
  cora.send(Server.planning.finish(quilt, Seen.of(cora.send(Server.quilts.one(quilt)).layout)))
  cora.send(Server.planning.reopen(quilt))
  cora.send(Server.planning.delete(quilt, Seen.of(Progress { name: "Spring", block_count: 1 })))
}
