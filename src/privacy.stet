// Proves that someone who is waiting to be let in learns nothing about the circle. Nothing calls
// this code, and main.stet imports it so that it's proved.
import calls { CallError, Edit, Seen }
import server/backend { Tx, User }
import server/members
import server/saved_state
import ../share/block { Design }
import ../share/cloth { Cloth, FabricId }
import ../share/layout { Clashes }
import ../share/steps { Step }
import ../share/trade { Terms }
import ./account { UserName }
import ./arranging
import ./blocks { QuiltClash }
import ./fabrics
import ./notes { NoteText }
import ./quilts { Row }
import ./roles { Role }
import ./state { Request, State }
import ./trades

// Each export that takes both a `User` and the State. Add a case for each new one.
pub type Call =
  | as_member
  | rename(change: Edit<UserName>)
  | basket
  | arrange(quilt_id: Text, steps: List<Step>, accepted: Clashes)
  | list_blocks
  | block_to_edit(id: Text)
  | add_block(design: Design)
  | warn_of_correction(id: Text, design: Design)
  | update_block(id: Text, accepted: List<QuiltClash>, change: Edit<Design>)
  | remove_block(id: Text, seen: Seen<Design>)
  | list_fabrics
  | add_fabric(cloth: Cloth)
  | update_fabric(id: FabricId, change: Edit<Cloth>)
  | remove_fabric(id: FabricId, seen: Seen<Cloth>)
  | list_notes(quilt_id: Text)
  | add_note(quilt_id: Text, text: NoteText)
  | remove_note(quilt_id: Text, id: Text)
  | list_quilts
  | one_quilt(id: Text)
  | list_requests(quilt_id: Text)
  | count_waiting
  | propose_trade(quilt_id: Text, terms: Terms, seen: Seen<Row>)
  | accept_request(quilt_id: Text, seen: Seen<Request>)
  | decline_request(quilt_id: Text, seen: Seen<Request>)
  | withdraw_request(quilt_id: Text, seen: Seen<Request>)

fn send(user: User, edit db: State, edit tx: Tx, call: Call) {
  // Email addresses are kept with the accounts, and not in the State. None of these looks one up,
  // except to ask whether it has been let in, which goes by its role alone.
  claim never uses saved_state.Store
  claim never uses members.Members.get except [state.is_let_in]
  claim never uses members.Members.list
  claim never uses members.Members.by_name
  claim never uses members.Members.any_by_name

  match call {
    :as_member => _ = account.as_member(user, db)
    :rename(change) => _ = account.rename(user, edit db, edit tx, change)
    :basket => _ = arranging.basket(user, db)
    :arrange(quilt_id, steps, accepted) =>
      arranging.arrange(user, edit db, quilt_id, steps, accepted)
    :list_blocks => _ = blocks.list(user, db)
    :block_to_edit(id) => _ = blocks.to_edit(user, db, id)
    :add_block(design) => _ = blocks.add(user, edit db, edit tx, design)
    :warn_of_correction(id, design) => _ = blocks.warnings(user, db, id, design)
    :update_block(id, accepted, change) =>
      _ = blocks.update(user, edit db, edit tx, id, accepted, change)
    :remove_block(id, seen) => blocks.remove(user, edit db, id, seen)
    :list_fabrics => _ = fabrics.list(user, db)
    :add_fabric(cloth) => _ = fabrics.add(user, edit db, cloth)
    :update_fabric(id, change) => _ = fabrics.update(user, edit db, id, change)
    :remove_fabric(id, seen) => fabrics.remove(user, edit db, id, seen)
    :list_notes(quilt_id) => _ = notes.list(user, db, quilt_id)
    :add_note(quilt_id, text) => notes.add(user, edit db, edit tx, quilt_id, text)
    :remove_note(quilt_id, id) => notes.remove(user, edit db, quilt_id, id)
    :list_quilts => _ = quilts.list(user, db)
    :one_quilt(id) => _ = quilts.one(user, db, id)
    :list_requests(quilt_id) => _ = trades.list(user, db, quilt_id)
    :count_waiting => _ = trades.waiting(user, db)
    :propose_trade(quilt_id, terms, seen) =>
      trades.propose(user, edit db, edit tx, quilt_id, terms, seen)
    :accept_request(quilt_id, seen) => trades.accept(user, edit db, edit tx, quilt_id, seen)
    :decline_request(quilt_id, seen) => trades.decline(user, edit db, edit tx, quilt_id, seen)
    :withdraw_request(quilt_id, seen) => trades.withdraw(user, edit db, quilt_id, seen)
  }
}

fn refusal_of<E>(attempt: fn() fails E) -> E? {
  attempt() catch refusal { return some(refusal) }
  none
}

// They're refused, and in just the same way whichever of any two circles they ask.
pub fn a_stranger_learns_nothing(
  user: User,
  edit one: State,
  edit other: State,
  edit tx: Tx,
  call: Call,
) -> ProofOnly<Bool> fails nothing {
  claim result

  if user.role != Role.waiting.rank() { return proof_only(true) }
  first = refusal_of(() => send(user, edit one, edit tx, call))
  second = refusal_of(() => send(user, edit other, edit tx, call))
  proof_only(first is not none and identical(first, second))
}
