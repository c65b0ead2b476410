// One name, one member.
import calls { Edit }
import tasks
import test_tabs { css }
import server/scenarios { TestClient, anonymous, checkpoint, consistently }
import ./account { coordinator, joined, mailed_code, signed_in }
import ./main { play, play_with_namesake }
import ./people { id_of, invited }
import ./reset

with scenarios, test_tabs

const in_use = "Someone in the circle already has that name. Try adding an initial."

fn name_of(member: TestClient) -> Text { member.send(Server.account.as_member()).name }

fn rename(member: TestClient, name: Str) {
  _ = member.send(Server.account.rename(Edit.of(name_of(member), name)))
}

test "a member can't change to a name that's in use, however it's typed" {
  play(() => {
    (_, (bo, _)) = (invited("Ann"), invited("Bo"))
    coordinator().send(Server.people.invite("Dot", "dot@example.com"))
    for name in ["ann", "Ann\u{200b}", " A\u{ad}NN ", "dot", "coordinator"] {
      expect rename(bo, name) fails e and e.message == in_use
    }

    for name in ["BO", "Ann B."] { rename(bo, name) }
    tab = bo.open_tab("/account")
    tab.type("Your name", "ann")
    tab.click("Change name")
    expect tab.is_visible(in_use) and tab.has_text(css(".account"), "Ann B.")
  })
}

test "nobody is invited by a name that's in use, even if its owner has been disabled" {
  play(() => {
    ((_, ann_id), cora) = (invited("Ann"), coordinator())
    if each(false, true) { cora.send(Server.people.set_disabled(ann_id, true)) }
    (office, since) = (cora.open_tab("/people"), checkpoint())
    office.type("Their name", "Ann")
    office.type("Their email", "other@example.com")
    office.click("Invite")
    expect office.is_visible(in_use) and cora.send(Server.people.list()).size == 2
    expect consistently(20s, () => since.outgoing_calls("MAIL").is_empty())

    office.type("Their name", "Ann B.")
    office.click("Invite")
    _ = mailed_code("other", since)
  })
}

test "inviting someone again sends a new link, which a refused invitation doesn't end" {
  play(() => {
    cora = coordinator()
    codes = List.filled_by(2, _ => {
      since = checkpoint()
      cora.send(Server.people.invite("Dot", "dot@example.com"))
      mailed_code("dot", since)
    })

    expect cora.send(Server.people.invite("Coordinator", "dot@example.com")) fails e
      and e.message == in_use
    expect anonymous().send(Server.reset.set_password(codes[0], "a-password")) fails _
    anonymous().send(Server.reset.set_password(codes[1], "a-password"))
    expect name_of(signed_in("dot")) == "Dot"
  })
}

test "a name is free if its owner is waiting, was turned away, or is no longer invited" {
  play(() => {
    ((bo, _), cora, _, _) = (invited("Bo"), coordinator(), joined("Eve"), joined("Mal"))
    cora.send(Server.people.set_disabled(id_of(cora, "mal"), true))
    cora.send(Server.people.invite("Dot", "dot@example.com"))
    cora.send(Server.people.withdraw(id_of(cora, "dot")))
    for name in ["Eve", "Mal", "Dot"] { rename(bo, name) }
    cora.send(Server.people.invite("Bo", "other@example.com"))
  })
}

test "namesakes who were already in keep their names, and can do all that they could" {
  play_with_namesake("ann", () => {
    (cora, id) = (coordinator(), id_of(coordinator(), "bo"))
    cora.send(Server.people.set_role(id, :coordinator))
    cora.send(Server.people.set_role(id, :member))
    for is_disabled in [true, false] { cora.send(Server.people.set_disabled(id, is_disabled)) }
    cora.send(Server.people.let_in(id))

    (ann, bo) = (signed_in("ann"), signed_in("bo"))
    expect name_of(ann) == "ann" and name_of(bo) == "ann"
    rename(bo, "ann")
    expect rename(bo, "Ann") fails e and e.message == in_use
    rename(bo, "Ann B.")
    expect rename(bo, "ann") fails e and e.message == in_use
  })
}

test "of those who go for one name at the same time, just one gets it" {
  play(() => {
    ((ann, _), (bo, _), cora) = (invited("Ann"), invited("Bo"), coordinator())
    replies = simulate(only: [], () => tasks.map_index(3, index => match index {
      0 => ann.post_call(Server.account.rename(Edit.of("Ann", "Eve")))
      1 => bo.post_call(Server.account.rename(Edit.of("Bo", "eve")))
      else => cora.post_call(Server.people.invite("EVE", "other@example.com"))
    }))

    expect replies.count(it => it.status() == 200) == 1
    expect replies.count(it => it.contains(in_use)) == 2
    expect cora.send(Server.people.list()).count(it => it.name.lower_ascii() == "eve") == 1
  })
}
