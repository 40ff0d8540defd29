// Where the keyboard's focus goes when a press changes what's round it.
import test_tabs { css }
import server/scenarios { wait }
import ../share/section { february }
import ./main { play }
import ./town { Town, duct, sewer }

with scenarios, test_tabs

type NoteCount = Int where 10 <= it <= 30

test "after any turns of a diary, the focus is on Older, or on Newest if there's nothing older" (
  note_count: NoteCount,
  wants_older: [Bool; 4],
  is_slow: Bool,
) {
  set_time_limit(2m)
  play(() => {
    town = Town()
    town.fill_diary(note_count: note_count)
    tab = town.open_street(town.omar)
    if is_slow { tab.set_network(:late_reply(2s), only: "diary/page") }
    last_page = note_count / 10
    var page = 0
    for is_wanted in wants_older {
      goes_older = page == 0 or (is_wanted and page < last_page)
      tab.press_in(if goes_older { "Older" } else { "Newest" }, "enter")
      page = if goes_older { page + 1 } else { 0 }
      wait(10s)
      expect tab.is_focused(if page < last_page { "Older" } else { "Newest" })
    }
  })
}

test "the diary doesn't take the focus from a note that's being written" {
  play(() => {
    town = Town()
    town.fill_diary()
    tab = town.open_street(town.omar)
    tab.set_network(:late_reply(2s), only: "diary/page")
    tab.press_in("Older", "enter")
    tab.type("Note", "As we agreed")
    wait(10s)
    expect tab.is_focused("Note")
    tab.press("enter")
    wait(20s)
    expect tab.is_visible("Older") and tab.is_focused("Note")
  })
}

test "a button that goes when it's pressed leaves the focus in the screen" {
  set_time_limit(2m)
  play(() => {
    town = Town()
    town.lay(town.salma, town.place(town.salma, duct), february(20))
    id = town.place(town.omar, sewer)
    panel = "/streets/{town.street}?line={id}"
    (is_chief, path, presses) = each(
      (false, panel, "Close S1"),
      (false, panel, "Remove, Remove it"),
      (false, panel, "Record as laid, Record it"),
      (false, town.form_address(id), "Shore the trench"),
      (true, panel, "Confirm S1's day, Confirm it"),
      (true, "/clashes", "Confirm S1's day, Confirm it"),
    )
    if is_chief { town.lay(town.omar, id, february(19)) }
    tab = (if is_chief { town.chief } else { town.omar }).open_tab(path)
    for button in presses.split_text(", ") { tab.press_in(button, "enter") }
    wait(5s)
    expect tab.count(css("main:focus, main :focus")) == 1
  })
}
