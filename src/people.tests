import tasks
import test_tabs { css, open_tab }
import server/scenarios { TestClient, anonymous, becomes_true, checkpoint }
import ./account { coordinator, join_by_form, joined, mailed_code, signed_in }
import ./main { play }
import ./reset

// Returns a member whom the coordinator has invited, and their account's id.
pub fn invited(name: Str) -> (TestClient, Text) {
  (cora, since) = (coordinator(), checkpoint())
  cora.send(Server.people.invite(name, "{name.lower_ascii()}@example.com"))
  anonymous().send(Server.reset.set_password(mailed_code(name, since), "a-password"))
  (signed_in(name), id_of(cora, name))
}

pub fn id_of(cora: TestClient, name: Str) -> Text {
  email: Text = "{name.lower_ascii()}@example.com"
  everyone = cora.send(Server.people.list())
  copy (everyone.first_where(it => it.email == email) else panic("not listed")).id
}

test "someone who joins waits, and their page opens when they're let in" with scenarios, test_tabs {
  play(() => {
    tab = open_tab("/")
    join_by_form(tab, "ann")
    expect tab.is_visible("You're on the list, ann") and tab.count(css("nav")) == 0
    expect tab.has_text(css("main"), "Ask your coordinator")

    coordinator().open_tab("/people").click("Let ann@example.com in")
    expect becomes_true(5s, () => tab.is_visible("Your account"))
    expect not tab.is_visible("People")
  })
}

test "someone who is turned away is signed out" with scenarios, test_tabs {
  play(() => {
    (mal, office) = (joined("mal"), coordinator().open_tab("/people"))
    office.click("Turn mal@example.com away")
    expect office.texts(css(".wide h2")) == ["The circle", "Disabled"]
    expect mal.send(Server.account.standing()) fails e and e.kind is :signed_out
  })
}

test "a coordinator invites someone, promotes, demotes and disables them"
    with scenarios, test_tabs {
  play(() => {
    (office, since) = (coordinator().open_tab("/people"), checkpoint())
    office.type("Their name", "ann")
    office.type("Their email", "ann@example.com")
    office.click("Invite")
    anonymous().send(Server.reset.set_password(mailed_code("ann", since), "a-password"))

    ann = signed_in("ann")
    office.reload()
    office.click("Change ann@example.com")
    office.click("Make a coordinator")
    office.click("Yes")
    expect ann.send(Server.people.list()).size == 2
    office.click("Change ann@example.com")
    office.click("Make a member")
    expect ann.send(Server.people.list()) fails e and e.kind is :forbidden
    office.click("Change ann@example.com")
    office.click("Disable")
    expect ann.send(Server.people.list()) fails e and e.kind is :signed_out
  })
}

test "a member can't let anyone in, or give themselves a role" with scenarios {
  play(() => {
    ((ann, ann_id), mal) = (invited("ann"), joined("mal"))
    letting_in = Server.people.let_in(id_of(coordinator(), "mal"), none)
    for caller in [copy ann, mal] {
      expect caller.send(letting_in) fails e and e.kind is :forbidden
    }

    expect ann.send(Server.people.set_role(ann_id, :coordinator)) fails e and e.kind is :forbidden
  })
}

test "letting someone in from a page that's behind doesn't demote them" with scenarios {
  play(() => {
    ((ann, ann_id), cora) = (invited("ann"), coordinator())
    cora.send(Server.people.set_role(ann_id, :coordinator))
    cora.send(Server.people.let_in(ann_id, none))
    expect ann.send(Server.account.as_member()).is_coordinator
  })
}

test "a coordinator can disable another, even the first, but not themselves" with scenarios {
  play(() => {
    ((ann, ann_id), first) = (invited("ann"), coordinator())
    first.send(Server.people.set_role(ann_id, :coordinator))
    ann.send(Server.people.set_disabled(id_of(ann, "cora"), true))
    expect first.send(Server.people.list()) fails e and e.kind is :signed_out
    expect ann.send(Server.people.set_disabled(ann_id, true)) fails e and e.kind is :forbidden
  })
}

test "two coordinators who remove each other at once leave one" with scenarios {
  play(() => {
    ((ann, ann_id), cora) = (invited("ann"), coordinator())
    cora.send(Server.people.set_role(ann_id, :coordinator))
    by_ann = Server.people.set_role(id_of(cora, "cora"), :member)
    by_cora =
      each(Server.people.set_role(ann_id, :member), Server.people.set_disabled(ann_id, true))
    moves = [(copy ann, by_ann), (copy cora, by_cora)]
    replies = simulate(only: [], () => tasks.map_index(2, i => moves[i].0.post_call(moves[i].1)))
    expect replies.count(reply => reply.status() == 200) == 1
  })
}
