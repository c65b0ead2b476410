// Who may see and do what. Queries and mutations get their rows from these functions, and don't
// test the caller themselves.
part of state

import calls
import server/backend { User }

// A caller who has been let in to the circle. Only this module can make one, so a query can't skip
// the check, or ask as someone else.
pub check Viewer { pub readonly id: Text, pub readonly is_coordinator: Bool }

pub fn viewer_of(user: User) -> Viewer {
  claim succeeds == (user.role >= Role.member.rank())
  claim if succeeds {
    result.id == user.id and result.is_coordinator == (user.role >= Role.coordinator.rank())
  }

  if user.role < Role.member.rank() {
    fail calls.forbidden("The coordinator hasn't let you in yet.").with_code("waiting")
  }

  Viewer { id: user.id, is_coordinator: user.role >= Role.coordinator.rank() }
}

// ## People

// This is all that someone may see while they wait to be let in.
pub fn State.own_name(self, user: User) -> Text { @names.get(user.id) else "" }

pub fn State.name_of(self, _viewer: Viewer, id: Str) -> Text { @names.get(id) else "" }

// ## Fabrics

pub fn State.all_fabrics(self, _viewer: Viewer) -> Map<Text, Fabric> { @fabrics.all().to_map() }
