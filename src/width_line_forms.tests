// Lines that are being placed or moved as the street's left boundary moves.
import calls { Edit }
import tasks
import test_tabs { BrowserTab, css }
import server/scenarios { wait }
import ../share/line { Plan }
import ../share/section { march }
import ../share/street { Street }
import ./lines
import ./main { play }
import ./streets
import ./town { Town, Works, late_cable, nile_street, sewer, sewer_changed_to, sewer_sketch }

with scenarios, test_tabs

const field = "Position (m)"

// Runs the scene twice: with no line yet, and with the id of Omar's sewer.
fn new_or_saved(town: Town) -> Text? {
  if each(true, false) { none } else { town.place(town.omar, sewer) }
}

// A form for a saved line stops once, since that line's position has changed.
fn save(tab: BrowserTab) {
  tab.click("Save")
  if tab.is_visible("Keep mine") { tab.click("Keep mine") }
  if tab.is_visible("Save") { tab.click("Save") }
}

type Choice = untouched | typed(Text) | nudged
type Wait = watching | elsewhere | closed

test "a line in a form keeps its place in the ground, even if the form is only on the device" {
  set_time_limit(3m)
  play(() => {
    town = Town()
    tab = town.open_form(town.omar, new_or_saved(town))
    editor = tab.address()
    tab.type("Depth (m)", "3")

    // 4 m comes to read as the saved line did, and 8 m is what that comes to read.
    (choice, expected) = each(
      (Choice.untouched, "8.00"),
      (Choice.typed("4"), "6.00"),
      (Choice.typed("8"), "10.00"),
      (Choice.nudged, "8.05"),
    )
    match choice {
      :untouched => {}
      :typed(position) => tab.type(field, position)
      :nudged => tab.press_in(css(".handle"), "right")
    }

    waiting = each(Wait.all)
    if waiting is :elsewhere { tab.click("Standards") }
    if waiting is :closed { tab.close() }
    town.set_width(14, :left)
    wait(5s)
    if waiting is :elsewhere { tab.back() }
    again = if waiting is :closed { town.omar.open_tab(editor) } else { tab }
    if again.is_visible("Continue here") { again.click("Continue here") }
    expect again.value(field) == expected
    save(again)
    expect town.positions() == expected and town.lines()[0].plan.depth == 3
  })
}

test "a line that's being placed stays where it is if the street is widened" {
  play(() => {
    town = Town()
    tab = town.open_form(town.omar)
    tab.type("Depth (m)", "3")
    town.edit_street(Street { ..nile_street, width: 20 })
    wait(5s)
    tab.click("Save")
    expect town.lines().map(it => "{it.plan.position} m, {it.plan.depth} m") == ["6.00 m, 3.00 m"]
  })
}

test "a position that's typed once the boundary has moved is from the new one" {
  play(() => {
    town = Town()
    tab = town.open_form(town.omar, new_or_saved(town))
    tab.type(field, "4")
    town.set_width(14, :left)
    wait(5s)
    tab.type(field, "1")
    tab.reload()
    if tab.is_visible("Continue here") { tab.click("Continue here") }
    expect tab.value(field) == "1.00"
    save(tab)
    expect town.positions() == "1.00"
  })
}

test "an engineer who is asked whose position to keep is given both from the new boundary" {
  play(() => {
    town = Town()
    tab = town.open_form(town.omar, town.place(town.omar, sewer))
    tab.type(field, "5")
    town.set_width(14, :left)
    wait(5s)
    tab.click("Save")
    expect tab.value(field) == "7.00"
    expect tab.screen().contains("This changed to “8.00 (+2.00 on the left)”")
    tab.click("Use theirs")
    expect tab.value(field) == "8.00"
  })
}

test "a line in a form can't be saved on ground that the street has lost" {
  play(() => {
    town = Town()
    tab = town.open_form(town.omar)
    tab.type(field, "1")
    town.set_width(10, :left)
    wait(5s)
    tab.click("Save")
    expect tab.value(field) == "-1.00" and tab.is_visible("Enter a position inside the street.")
    town.set_width(6, :left)
    expect town.omar.send(Server.lines.place(town.street, sewer_sketch)) fails e
      and e.message == "Keep the whole line inside the street's 6.00 m."
    expect town.lines().is_empty()
  })
}

test "a line that's placed as the boundary moves is in the same ground, whichever comes first" {
  play(() => {
    town = Town()
    widening = Edit.of(nile_street, Street { ..nile_street, width: 14 })
    _ = simulate(only: [], () => tasks.map_index(2, i => {
      if i == 0 {
        town.omar.post_call(Server.lines.place(town.street, sewer_sketch))
      } else {
        town.chief.post_call(Server.streets.update(town.street, widening, side: :left))
      }
    }))

    expect town.positions() == "8.00"
  })
}

test "a save that's on its way as the boundary moves keeps its place, and a later one is as typed" {
  play(() => {
    town = Town()
    tab = town.open_form(town.omar)
    tab.type(field, "4")
    tab.set_network(:late_request(1s))
    tab.click("Save")
    town.set_width(14, :left)
    wait(5s)
    expect town.positions() == "6.00" and tab.has_text(css(".diary p"), "at 6.00 m")

    tab.click("Place a line")
    tab.type(field, "5.5")
    tab.click("Save")
    expect town.positions() == "6.00 5.50"
  })
}

test "a kept form has its position as earlier releases kept it, so theirs still open" {
  play(() => {
    town = Town()
    tab = town.open_form(town.omar, new_or_saved(town))
    tab.type(field, "4")
    [key] = tab.stored_keys(:unsent) else panic("there's one draft")
    kept = tab.stored(:unsent, key) else panic("it's stored")
    expect kept.contains(`[0,"6.00","6.00",null,false,[]],[0,"4.00","4.00",null,false,[]]`)
  })
}

test "a screen that's behind can't put a line back at its old figure" {
  play(() => {
    town = Town()
    id = town.place(town.omar, sewer)
    town.set_width(14, :left)
    deepening = Server.lines.update(town.street, id, sewer_changed_to(Plan { ..sewer, depth: 3 }))
    expect town.omar.send(deepening) fails e and e.code == "changed_elsewhere"
  })
}

test "a proposed date or a suggestion that's taken afterwards leaves the line where it is" {
  play(() => {
    Works { town, karim, p1, .. } = Works(p1: late_cable)
    town.set_width(14, :left)
    tab = town.open_street(karim)
    remeasured = Plan { ..late_cable, position: 11.5 }
    if each(true, false) {
      tab.click("Take this date for P1")
      expect town.line(p1).plan == Plan { ..remeasured, date: march(25) }
    } else {
      for button in ["Select P1", "Move or edit", "Shore the trench", "Save"] { tab.click(button) }
      expect town.line(p1).plan == Plan { ..remeasured, walls: :shored }
    }
  })
}
