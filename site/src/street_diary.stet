// A street's diary, with a form for adding a note.
import avatar { Avatar }
import calls
import widgets/relative_time { RelativeTime }
import ../../src/diary { Entry }

pub view Diary(street_id: Text, may_write: Bool) {
  var cursor = ""

  if may_write { <NoteForm street_id={street_id} on.add={@cursor = ""}/> }
  <Entries street_id={street_id} cursor={edit @cursor}/>
}

view Entries(street_id: Text, edit cursor: Text) {
  live loaded = Server.diary.page(street_id, @cursor)

  // The last page stays while the next one loads, so that Older isn't taken from under the focus.
  live kept = calls.keep_previous(@loaded)

  action turn_to(wanted: Text) {
    restart if running

    @cursor = wanted
    await until @loaded is not none
    Window.focus(if @loaded?.older is none { "diary-newest" } else { "diary-older" })
  }

  shown = @kept.value else return

  <ul class="diary">
    for entry in shown.entries { <EntryRow entry={entry}/> }
  </ul>
  <div class="row">
    if @cursor != "" {
      <button id="diary-newest" class="small" on.click={turn_to("")}>"Newest"</button>
    }
    if shown.older is some(older) {
      <button id="diary-older" class="small" on.click={turn_to(older)}>"Older"</button>
    }
  </div>
}

view NoteForm(street_id: Text, on.add) {
  <form
    class="row"
    on.submit={
      await Server.diary.add_note(street_id, form)
      form.reset()
      await on.add()
    }
  >
    <div>
      <input
        name="text"
        aria-label="Note"
        placeholder="Leave a note for the other engineers"
        dir="auto"
        required
      />
    </div>
    <button>"Add note"</button>
  </form>
}

view EntryRow(entry: Entry) {
  <li>
    <Avatar name={entry.author}/>
    <p class.note={entry.is_note}><b><bdi>{entry.author}</bdi></b>" "<bdi>{entry.text}</bdi></p>
    <small class="muted"><RelativeTime at={entry.at} is_past={true}/></small>
  </li>
}
