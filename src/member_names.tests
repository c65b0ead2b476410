// One name, one member.
import calls { Edit }
import tasks
import test_tabs { css }
import server/scenarios { TestClient, anonymous, becomes_true, checkpoint, consistently, start }
import ../share/layout { at }
import ./account { coordinator, joined, joined_as, mailed_code, post_join, signed_in }
import ./arranging { placing }
import ./blocks { add_block, add_nine_fabrics }
import ./circle { start_twice_listed }
import ./main { play, play_with_namesake }
import ./people { id_of, invited }
import ./planning { start_quilt }
import ./reset

with scenarios, test_tabs

const in_use = "Someone in the circle already has that name. Try adding an initial."

fn name_of(member: TestClient) -> Text { member.send(Server.account.as_member()).name }

fn rename(member: TestClient, name: Str) {
  _ = member.send(Server.account.rename(Edit.of(name_of(member), name)))
}

test "a member can't change to a name that's in use, however it's typed" {
  play(() => {
    (_, (bo, _)) = (invited("Ann"), invited("Bo"))
    coordinator().send(Server.people.invite("Dot", "dot@example.com"))
    for name in ["ann", "Ann\u{200b}", " A\u{ad}NN ", "dot", "coordinator"] {
      expect rename(bo, name) fails e and e.message == in_use
    }

    for name in ["BO", "Ann B."] { rename(bo, name) }
    tab = bo.open_tab("/account")
    tab.type("Your name", "ann")
    tab.click("Change name")
    expect tab.is_visible(in_use) and tab.has_text(css(".account"), "Ann B.")
  })
}

test "nobody changes to, is invited by or is let in by a name that only reads like another's" {
  play(() => {
    (name, reason) =
      each(("Ann\u{2800}", in_use), ("\u{202e}nnA", "afresh"), ("\u{2800}", "is blank"))
    (_, (bo, _), _, _) = (invited("Ann"), invited("Bo"), joined_as(name, "new"), joined("Eve"))
    (cora, id) = (coordinator(), id_of(coordinator(), "new"))
    expect rename(bo, name) fails e and e.message.contains(reason)
    for call in [
      Server.people.invite(name, "other@example.com"),
      Server.people.let_in(id, none),
      Server.people.let_in(id_of(cora, "eve"), name),
      Server.people.set_role(id, :member),
    ] {
      expect cora.send(call) fails e and e.message.contains(reason)
    }

    office = cora.open_tab("/people")
    office.click("Let new@example.com in")
    expect office.has_text(css("dialog"), "already called") == (reason == in_use)
    expect office.value("Name") == if reason == in_use { name } else { "" }
    office.type("Name", "Ann T.")
    office.click("Let them in")
    expect name_of(signed_in("new")) == "Ann T."
  })
}

test "members who are saved under such names keep them, and arrange their rows" {
  name = each("O’Neil", "\u{202e}lieN'O")
  play_with_namesake(name, first: "O'Neil", () => {
    (ann, bo, quilt) = (signed_in("ann"), signed_in("bo"), start_quilt(1, ["ann", "bo"]))
    add_nine_fabrics(ann)
    ann.send(placing(quilt, at(1, 1), add_block(ann, 1234)))
    bo.send(placing(quilt, at(2, 1), add_block(bo, 5678)))
    rename(bo, name)
    coordinator().send(Server.people.set_role(id_of(coordinator(), "bo"), :coordinator))
    expect name_of(ann) == "O'Neil" and name_of(bo) == name
  })
}

test "nobody is invited by a name that's in use, even if its owner has been disabled" {
  play(() => {
    ((_, ann_id), cora) = (invited("Ann"), coordinator())
    if each(false, true) { cora.send(Server.people.set_disabled(ann_id, true)) }
    (office, since) = (cora.open_tab("/people"), checkpoint())
    office.type("Their name", "Ann")
    office.type("Their email", "other@example.com")
    office.click("Invite")
    expect office.is_visible(in_use) and cora.send(Server.people.list()).size == 2
    expect consistently(20s, () => since.outgoing_calls("MAIL").is_empty())

    office.type("Their name", "Ann B.")
    office.click("Invite")
    _ = mailed_code("other", since)
  })
}

test "inviting someone again sends a new link, which a refused invitation doesn't end" {
  play(() => {
    cora = coordinator()
    codes = List.filled_by(2, _ => {
      since = checkpoint()
      cora.send(Server.people.invite("Dot", "dot@example.com"))
      mailed_code("dot", since)
    })

    expect cora.send(Server.people.invite("Coordinator", "dot@example.com")) fails e
      and e.message == in_use
    expect anonymous().send(Server.reset.set_password(codes[0], "a-password")) fails _
    anonymous().send(Server.reset.set_password(codes[1], "a-password"))
    expect name_of(signed_in("dot")) == "Dot"
  })
}

test "a name is free if its owner is waiting, was turned away, or is no longer invited" {
  play(() => {
    ((bo, _), cora, _, _) = (invited("Bo"), coordinator(), joined("Eve"), joined("Mal"))
    cora.send(Server.people.set_disabled(id_of(cora, "mal"), true))
    cora.send(Server.people.invite("Dot", "dot@example.com"))
    cora.send(Server.people.withdraw(id_of(cora, "dot")))
    for name in ["Eve", "Mal", "Dot"] { rename(bo, name) }
    cora.send(Server.people.invite("Bo", "other@example.com"))
  })
}

test "nobody is put back to waiting, which would free their name" {
  play(() => {
    circle = start_twice_listed()
    id = id_of(circle.cora, "ann")
    if each(false, true) { circle.cora.send(Server.people.set_role(id, :coordinator)) }
    expect circle.cora.send(Server.people.set_role(id, :waiting)) fails e
      and e.message.contains("Disable them instead")
    expect rename(circle.bo, "Ann") fails e and e.message == in_use

    tab = circle.open(circle.ann)
    tab.click("Row 1, column 1: Star")
    tab.click("Lay it as made")
    expect tab.is_visible("It lies as made.")
  })
}

test "namesakes who were already in keep their names, and can do all that they could" {
  play_with_namesake("ann", () => {
    (cora, id) = (coordinator(), id_of(coordinator(), "bo"))
    cora.send(Server.people.set_role(id, :coordinator))
    cora.send(Server.people.set_role(id, :member))
    for is_disabled in [true, false] { cora.send(Server.people.set_disabled(id, is_disabled)) }
    cora.send(Server.people.let_in(id, none))

    (ann, bo) = (signed_in("ann"), signed_in("bo"))
    expect name_of(ann) == "ann" and name_of(bo) == "ann"
    rename(bo, "ann")
    expect rename(bo, "Ann") fails e and e.message == in_use
    rename(bo, "Ann B.")
    expect rename(bo, "ann") fails e and e.message == in_use
  })
}

test "of those who go for one name at the same time, just one gets it" {
  play(() => {
    ((ann, _), (bo, _), cora) = (invited("Ann"), invited("Bo"), coordinator())
    _ = joined("Eve")
    eve_id = id_of(cora, "eve")
    replies = simulate(only: [], () => tasks.map_index(4, index => match index {
      0 => ann.post_call(Server.account.rename(Edit.of("Ann", "Eve")))
      1 => bo.post_call(Server.account.rename(Edit.of("Bo", "eve")))
      2 => cora.post_call(Server.people.let_in(eve_id, none))
      else => cora.post_call(Server.people.invite("EVE", "other@example.com"))
    }))

    expect replies.count(it => it.status() == 200) == 1
    expect replies.count(it => it.contains(in_use)) == 3
    in_circle = cora.send(Server.people.list()).filter(it => it.role is not :waiting)
    expect in_circle.count(it => it.name.lower_ascii() == "eve") == 1
  })
}

// ## Coming in

// All that a stranger is told as they ask to join, and while they wait, without their own name.
fn answers_to(name: Str, mailbox: Str) -> List<Text> {
  since = checkpoint()
  asking = post_join(name, mailbox, none)
  wrong = post_join(name, mailbox, "wrong")
  joining = post_join(name, mailbox, mailed_code(mailbox, since))
  stranger = signed_in(mailbox)
  standing = stranger.post_call(Server.account.standing())
  renaming = stranger.post_call(Server.account.rename(Edit.of(name, "Bo")))
  [asking, wrong, joining, standing, renaming].map(
    it => "{it.status()} {it.body.replace(name, "")}"
  )
}

test "a stranger who asks to join by a member's name gets the answers that anyone would" {
  play(() => {
    _ = invited("Ann")
    expect answers_to("Ann", "one") == answers_to("Eve", "two")
  })
}

test "nobody is brought in by a name that's in use, whatever their role" {
  play(() => {
    (_, (_, bo_id), _) = (invited("Ann"), invited("Bo"), joined_as("Ann", "new"))
    (cora, id) = (coordinator(), id_of(coordinator(), "new"))
    if each(false, true) { cora.send(Server.people.set_disabled(id, true)) }
    for call in [
      Server.people.let_in(id, none),
      Server.people.let_in(id, "Ann"),
      Server.people.let_in(id, "bo"),
      Server.people.set_role(id, :member),
      Server.people.set_role(id, :coordinator),
    ] {
      expect cora.send(call) fails e and e.message == in_use
    }

    // A page that's behind doesn't rename someone who is in.
    cora.send(Server.people.let_in(bo_id, "Bo T."))
    expect cora.send(Server.people.list())[2..].map(it => "{it.name} {it.role.name}")
      == ["Bo member", "Ann waiting"]
  })
}

test "a coordinator is asked for another name for a newcomer, who comes in under that" {
  play(() => {
    (_, _, newcomer) = (invited("Ann"), invited("Bo"), joined_as("Ann", "new"))
    (hers, office) = (newcomer.open_tab("/"), coordinator().open_tab("/people"))
    office.click("Let new@example.com in")
    office.click("Cancel")
    office.click("Let new@example.com in")
    expect office.has_text(css("dialog"), "already called Ann") and office.value("Name") == "Ann"
    office.type("Name", "bo")
    office.click("Let them in")
    expect office.is_visible(in_use) and hers.is_visible("You're on the list, Ann")

    office.type("Name", "Ann T.")
    office.click("Let them in")
    expect not office.is_visible("Waiting to be let in") and office.count(css("dialog")) == 0
    expect becomes_true(5s, () => hers.is_visible("Your account"))
    expect hers.has_text(css(".account"), "Ann T.")
  })
}

test "a coordinator is asked to type afresh a newcomer's name that has hidden characters" {
  play(() => {
    _ = (start_twice_listed(), joined_as("\u{202e}nnA", "eve"))
    office = coordinator().open_tab("/people")
    office.click("Let eve@example.com in")
    expect office.texts(css("dialog p")) == [
      "The name that eve@example.com gave has hidden characters. What should they go by? Please type it afresh.",
    ]
    expect office.value("Name") == ""
    office.type("Name", "Eve")
    office.click("Let them in")
    me = signed_in("eve").send(Server.account.as_member())
    expect me.name == "Eve" and not me.is_coordinator
  })
}

test "someone who is invited can't take another name by asking to join" {
  play(() => {
    since = checkpoint()
    coordinator().send(Server.people.invite("Dot", "dot@example.com"))
    link = mailed_code("dot", since)
    asked = checkpoint()
    _ = post_join("Coordinator", "dot", none)
    expect post_join("Coordinator", "dot", mailed_code("dot", asked)).contains("invited")
    anonymous().send(Server.reset.set_password(link, "a-password"))
    expect name_of(signed_in("dot")) == "Dot"
  })
}

test "a coordinator from the settings gets the first such name that's free" {
  play(() => {
    _ = (invited("Bo"), joined_as("Coordinator 2", "mal"))
    rename(signed_in("bo"), "coordinator  3")
    for (mailbox, name) in [("second", "Coordinator 2"), ("third", "Coordinator 4")] {
      start(["ADMIN_EMAIL={mailbox}@example.com"])
      expect name_of(signed_in(mailbox)) == name
    }

    rename(coordinator(), "Cora")
    start(["ADMIN_EMAIL=fourth@example.com"])
    expect name_of(signed_in("fourth")) == "Coordinator"
    expect name_of(signed_in("second")) == "Coordinator 2"
  })
}
