// Joining, signing in, and a user's own account.
import calls { Edit }
import server/backend { Password, Session, Tx, User }
import ../share/joining { anyone_may_join }
import ./account_mail
import ./roles { Role }
import ./state { database, State, viewer_of }

pub type UserName = state.UserName

pub data Me { id: Text, name: UserName, is_coordinator: Bool }

// This is refused until they've been let in, which keeps them out of the members' screens.
export query as_member(user: User, db: State) -> Me {
  viewer = viewer_of(user)
  name = UserName.of(db.own_name(user)) else panic("every account is given a name")
  Me { id: viewer.id, name, is_coordinator: viewer.is_coordinator }
}

pub data Standing { name: Text, is_let_in: Bool, has_coordinator: Bool }

export query standing(user: User) -> Standing {
  accounts = database.members().list().items
  Standing {
    name: database.state().own_name(user),
    is_let_in: user.role >= Role.member.rank(),
    has_coordinator: accounts.any(account => account.role >= Role.coordinator.rank()),
  }
}

export mutation rename(
  user: User,
  edit db: State,
  edit tx: Tx,
  change: Edit<UserName>,
) -> UserName {
  saved = as_member(user, db).name
  name = change.over(saved)
  if name != saved { db.check_new_name(viewer_of(user), tx, name, user.id) }
  db.put_name(user.id, name)
  name
}

// The page calls this twice: the first call mails a code, and the second brings it. Without that, a
// stranger could take someone's address, and be given their records by staff who go by it. The
// function that's passed last runs in the transaction that adds the user. It can refuse them or
// save rows.
export mutation join(
  edit session: Session,
  name: UserName,
  email: Text,
  password: Password,
  code: Text?,
) by anyone {
  safe to repeat

  if not anyone_may_join { fail calls.forbidden("You need an invitation to join.") }
  account_mail.check_can_send()
  backend.sign_up_with_code(edit session, email, password, code, database, (draft, user) => {
    draft.state.put_name(user.id, name)
  })
}

export mutation sign_in(edit session: Session, email: Text, password: Password) by anyone {
  safe to repeat

  backend.sign_in(edit session, email, password, database)
}

export mutation change_password(
  edit session: Session,
  user: User,
  old_password: Password,
  new_password: Password,
) {
  backend.change_password(edit session, user, old_password, new_password, database, (_, _) => {})
}
