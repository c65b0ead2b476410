// What coordinators do to other people's accounts. They can also demote or disable each other, but
// nobody can change their own, so a coordinator is always left.
//
// Nothing here sets a password or an address, since whoever can do that can sign in as anyone, and
// read what's private to them. People choose their own passwords, by a link that's mailed to them.
import calls
import server/backend { After, Staff, Tx, User }
import server/members
import server/password_reset
import ./account { UserName }
import ./account_mail
import ./naming
import ./roles
import ./roles { Role }
import ./state { database, State, is_let_in, viewer_of }

// If the role went to whoever joined first, a stranger could take over a new server. If no
// coordinator can sign in, a new ADMIN_EMAIL adds another, who can then disable the old ones.
pub fn add_first_coordinator() {
  members.add_admin_from_env_with(
    "ADMIN_EMAIL",
    "ADMIN_PASSWORD",
    database,
    Role.coordinator.rank(),
    (draft, admin) => {
      name = spare_coordinator_name(draft.state, draft.tx, admin.id)
      draft.state.put_name(admin.id, name)
    },
  )
}

// They must always get in, and there's nobody to ask for another name.
fn spare_coordinator_name(db: State, tx: Tx, id: Str) -> UserName {
  var name: UserName = "Coordinator", number = 1
  while db.is_name_in_use(tx.members, name, id) {
    number += 1
    name = "Coordinator {number}"
  }

  name
}

pub data Person {
  key id: Text,
  name: Text,
  email: Text,
  role: Role,
  is_invited: Bool,
  is_disabled: Bool,
  may_change: Bool,
}

export query list(staff: Staff) -> List<Person> {
  viewer = viewer_of(User.of_staff(staff))
  database.members().list().items.map(member => Person {
    id: member.id,
    name: database.state().name_of(viewer, member.id),
    email: member.name,
    role: roles.with_rank(member.role),
    is_invited: member.invited,
    is_disabled: member.disabled,
    may_change: member.id != staff.id,
  })
}

// Adds a member, and mails them a link. Until they've used it, inviting them again sends a new one.
// Checking the mail settings needs a port, which a transaction can't use. So this returns `After`,
// and Invitation's `save` is the transaction.
export mutation invite(_: Staff, name: UserName, email: Text) -> After<Invitation, ()> {
  account_mail.check_can_send()
  After(Invitation { name, email })
}

data Invitation { name: UserName, email: Text }

Invitation is backend.Change {
  fn save(self, staff: Staff, edit db: State, edit tx: Tx) {
    member = password_reset.invite(edit tx, @email, members.as_staff(staff), database)
    db.check_new_name(viewer_of(User.of_staff(staff)), tx, @name, member.id)
    db.put_name(member.id, @name)
    give_role(staff, db, edit tx, member.id, :member)
  }
}

// Removes someone who hasn't accepted, which ends their link and frees their address.
export mutation withdraw(staff: Staff, edit db: State, edit tx: Tx, id: Text) {
  members.withdraw_invitation(edit tx, id, members.as_staff(staff), database)
  db.remove_name(id)
}

// They come in under `name`, if there is one, and otherwise under their own. The page may be
// behind, so this leaves alone someone who is in already.
export mutation let_in(staff: Staff, edit db: State, edit tx: Tx, id: Text, name: UserName?) {
  if tx.members.get(id) is none { fail calls.not_found("There's no such account.") }
  if is_let_in(tx.members, id) { return }
  if name is some(another) { db.put_name(id, another) }
  give_role(staff, db, edit tx, id, :member)
}

export mutation set_role(staff: Staff, edit db: State, edit tx: Tx, id: Text, role: Role) {
  give_role(staff, db, edit tx, id, role)
}

// This brings someone into the circle. A namesake who is already in keeps their name.
pub fn give_role(staff: Staff, db: State, edit tx: Tx, id: Str, role: Role) {
  spec is_coming_in = not is_let_in(old tx.members, id)
  claim if succeeds and is_coming_in and db.saved_name(id) is some(name) {
    not db.is_name_in_use(old tx.members, name, id) and naming.flaw_in(name) is none
  }

  // Nobody drops out of the circle, which would free their name while their blocks still show it.
  claim before members.set_role(_, _, rank, _, _) { rank >= Role.member.rank() }

  if role is :waiting {
    fail calls.invalid("Nobody can be put back to waiting. Disable them instead.")
  }

  if not is_let_in(tx.members, id) {
    viewer = viewer_of(User.of_staff(staff))
    db.check_new_name(viewer, tx, db.name_of(viewer, id), id)
  }

  members.set_role(edit tx, id, role.rank(), members.as_staff(staff), database)
}

// For someone who has left. They're signed out and can't sign in, and their rows stay.
export mutation set_disabled(
  staff: Staff,
  edit _db: State,
  edit tx: Tx,
  id: Text,
  is_disabled: Bool,
) {
  if is_disabled {
    members.disable(edit tx, id, members.as_staff(staff), database)
  } else {
    members.enable(edit tx, id, members.as_staff(staff), database)
  }
}
