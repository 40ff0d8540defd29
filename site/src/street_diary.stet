// A street's diary, with a form for adding a note.
import avatar { Avatar }
import widgets/relative_time { RelativeTime }
import ../../src/diary { Entry }

pub view Diary(street_id: Text, may_write: Bool) {
  var cursor = ""

  if may_write { <NoteForm street_id={street_id} on.add={@cursor = ""}/> }
  <Entries street_id={street_id} cursor={edit @cursor}/>
}

view Entries(street_id: Text, edit cursor: Text) {
  live loaded = Server.diary.page(street_id, @cursor)

  shown = @loaded else return

  <ul class="diary">
    for entry in shown.entries { <EntryRow entry={entry}/> }
  </ul>
  <div class="row">
    if @cursor != "" {
      <button class="small" on.click={@cursor = ""}>"Newest"</button>
    }
    if shown.older is some(older) {
      <button class="small" on.click={@cursor = older}>"Older"</button>
    }
  </div>
}

view NoteForm(street_id: Text, on.add) {
  <form
    class="row"
    on.submit={
      await Server.diary.add_note(street_id, form)
      form.reset()
      await on.add()
    }
  >
    <div>
      <input
        name="text"
        aria-label="Note"
        placeholder="Leave a note for the other engineers"
        dir="auto"
        required
      />
    </div>
    <button>"Add note"</button>
  </form>
}

view EntryRow(entry: Entry) {
  <li>
    <Avatar name={entry.author}/>
    <p class.note={entry.is_note}><b><bdi>{entry.author}</bdi></b>" "<bdi>{entry.text}</bdi></p>
    <small class="muted"><RelativeTime at={entry.at} is_past={true}/></small>
  </li>
}
