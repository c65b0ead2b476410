// The notes that members leave each other on a quilt.
import avatar { Avatar }
import drafts
import editing { Draft }
import icons { Icon }
import widgets/dialog
import widgets/relative_time { RelativeTime }
import ../../src/notes { ListedNote, NoteText }

pub view NotesPanel(quilt_id: Text, listed: List<ListedNote>) {
  var draft = Draft<NoteText>.blank()

  <form
    edits={edit @draft}
    key={quilt_id}
    on.submit={
      await Server.notes.add(quilt_id, form)
      form.reset()
    }
  >
    <div>
      <textarea
        value={edit @draft}
        aria-label="Your note"
        placeholder="Could I have the blue star for row 3?"
        required
      ></textarea>
    </div>
    <drafts.Autosave name="note"/>
    <div class="row"><button class="end">"Leave a note"</button></div>
  </form>
  if listed.is_empty() {
    <p class="muted">"There are no notes yet. The whole circle can read what you write here."</p>
  }
  <ul class="notes" tabindex="-1">
    for note in listed { <NoteRow quilt_id={quilt_id} note={note}/> }
  </ul>
}

view NoteRow(quilt_id: Text, note: ListedNote) {
  <li>
    <Avatar name={note.author}/>
    <div>
      <strong>{note.author}</strong>
      " "
      <small><RelativeTime at={note.written} is_past={true}/></small>
      <p>{note.text}</p>
    </div>
    if note.may_remove {
      <button
        class="ghost icon small"
        aria-label="Remove the note “{note.text}”"
        data-tip="Remove"
        on.click={
          if await dialog.confirm("Remove this note?", accept: "Remove it", is_destructive: true) {
            await Server.notes.remove(quilt_id, note.id)
          }
        }
      >
        <Icon name={icons.x}/>
      </button>
    }
  </li>
}
