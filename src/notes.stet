// Notes that members leave on a quilt, as when one needs a block that's in another's row.
import server/backend { Tx, User }
import ./state { Note, State, viewer_of }

pub type NoteText = state.NoteText

pub data ListedNote { key id: Text, author: Text, text: Text, written: Moment, may_remove: Bool }

// The newest come first.
export query list(user: User, db: State, quilt_id: Text) -> List<ListedNote> {
  viewer = viewer_of(user)
  db.notes_on(viewer, quilt_id).reversed().map(((id, author_id, note)) => ListedNote {
    id,
    author: db.name_of(viewer, author_id),
    text: note.text,
    written: note.written,
    may_remove: viewer.may_change(author_id),
  })
}

export mutation add(user: User, edit db: State, edit tx: Tx, quilt_id: Text, text: NoteText) {
  viewer = viewer_of(user)
  _ = db.quilt(viewer, quilt_id)
  db.add_note(quilt_id, tx.new_id(), viewer.id, Note { text, written: tx.now })
}

// A note is never edited, so this can't remove anything that the member hasn't seen.
export mutation remove(user: User, edit db: State, quilt_id: Text, id: Text) {
  db.check_may_remove_note(viewer_of(user), quilt_id, id)
  db.remove_note(quilt_id, id)
}
