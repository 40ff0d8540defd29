// Placing and moving a line through the page.
import calls { Edit }
import test_tabs { BrowserTab, css }
import server/scenarios { wait }
import ../share/line { Plan }
import ../share/section { march }
import ../share/standards { placeholders }
import ../share/street { Street }
import ./main { play }
import ./rulebook
import ./screens { clashes_on }
import ./town { Town, Works, duct, nile_street, sewer, until_last_minute }

with scenarios, test_tabs

test "an engineer sees a clash before saving, and takes a suggestion that clears it" {
  play(() => {
    town = Town()
    _ = town.place(town.salma, duct)
    tab = town.open_street(town.omar)
    tab.click("Place a line")
    expect tab.is_visible("S1 clashes with nothing.")
    tab.type("Depth (m)", "2.7")
    tab.type("Size (mm)", "200")
    tab.type("Laying date", "2027-03-20")
    expect tab.is_visible("1 clash") and clashes_on(tab)[0] == "S1's trench would uncover T1"
    expect tab.texts(css(".figures dd")) == ["3.70 m", "0.70 m", "3.00 m", "Sloped"]

    (suggestion, expected) = each(
      ("Lay it on 9 Mar 2027", Plan { ..sewer, date: march(9) }),
      ("Shore the trench", Plan { ..sewer, walls: :shored }),
      ("Move it to 5.40 m", Plan { ..sewer, position: 5.4 }),
    )
    tab.click(suggestion)
    tab.click("Save")
    expect tab.is_visible("Nothing clashes in this street.")
    expect town.lines().map(it => it.plan) == [duct, expected]
  })
}

test "each mistake is explained, and nothing is saved" {
  play(() => {
    town = Town()
    tab = town.open_form(town.omar)
    (field, typed, message) = each(
      ("Position (m)", "12", "Keep the whole line inside the street's 12.00 m."),
      ("Depth (m)", "0", "Enter a depth from 0.1 to 12 m."),
      ("Size (mm)", "5", "Enter a size from 10 to 3,000 mm."),
      ("Laying date", "2027-02-28", "That day has passed."),
    )
    tab.type(field, typed)
    tab.click("Save")
    expect tab.has_text(css(".field-error"), message) and tab.value(field) == typed
    expect town.lines().is_empty()
  })
}

test "a line's name has up to 60 characters of any size, and isn't blank" {
  play(() => {
    town = Works().town
    tab = town.open_form(town.omar)
    for refused in ["ش".repeat(61), Text(" ")] {
      tab.type("What it is", refused)
      tab.click("Save")
      expect tab.is_visible("Say what it is, in up to 60 characters.") and town.lines().size == 3
    }

    tab.type("What it is", "ش".repeat(60))
    tab.click("Save")
    expect town.lines()[3].plan.name == "ش".repeat(60)
  })
}

test "a position is read as the other numbers are, and what's half typed is left alone" {
  play(() => {
    town = Town()
    tab = town.open_form(town.omar)
    tab.type("Position (m)", "4,5")
    tab.reload()
    tab.click("Save")
    expect tab.value("Position (m)") == "4,5"
    expect tab.is_visible("Enter a plain number such as 1.50, with at most 2 decimal places.")
    tab.type("Position (m)", "4.")
    expect tab.value("Position (m)") == "4."
    tab.type("Position (m)", "٤٫٥")
    tab.click("Save")
    expect town.positions() == "4.50"
  })
}

test "an engineer is warned of a trench that runs past the boundary" {
  play(() => {
    town = Town()
    tab = town.open_form(town.omar, town.place(town.omar, sewer))
    tab.type("Position (m)", "11")
    expect tab.is_visible("The trench runs 0.85 m past the street's boundary.")
  })
}

test "a line is placed once, whatever the network does" {
  play(() => {
    town = Town()
    tab = town.open_form(town.omar)
    tab.set_network(each(:lost_request(1), :lost_reply(1), :repeat(5s)))
    tab.click("Save")
    wait(45s)
    expect town.lines().size == 1 and tab.is_visible("Who digs first")
  })
}

test "two engineers who take one spot at once both see the clash" {
  play(() => {
    town = Town()
    tabs = [town.omar, town.salma].map(it => town.open_form(it))
    for tab in tabs {
      tab.type("Depth (m)", "1")
      expect tab.is_visible("No open clashes")
      tab.set_network(:late_request(2s))
      tab.click("Save")
    }

    wait(30s)
    in_order_of_arrival = town.lines().map(it => it.tag()).join(" and ")
    for tab in tabs {
      expect clashes_on(tab)[0] == "{in_order_of_arrival} are too close"
    }
  })
}

test "a move doesn't overwrite one from another device until the engineer says so" {
  play(() => {
    town = Town()
    id = town.place(town.omar, sewer)
    tab = town.open_form(town.omar, id)
    tab.type("Position (m)", "4")
    town.update(town.omar, id, Plan { ..sewer, position: 5, depth: 3 })
    wait(5s)
    tab.click("Save")
    expect town.line(id).plan.position == 5
    tab.click("Keep mine")
    tab.click("Save")
    expect town.line(id).plan == Plan { ..sewer, position: 4, depth: 3 }
  })
}

test "a line that has been nudged is still there after a look at the standards" {
  play(() => {
    town = Town()
    id = town.place(town.omar, sewer)
    tab = town.open_form(town.omar, id)
    tab.type("What it is", "Storm drain")
    tab.press_in(css(".handle"), "right")
    tab.click("Standards")
    tab.back()
    tab.click("Save")
    expect town.line(id).plan == Plan { ..sewer, name: "Storm drain", position: 6.05 }
  })
}

test "there's no form for someone else's line, or for the chief" {
  play(() => {
    town = Town()
    tab = town.open_form(town.salma, town.place(town.omar, sewer))
    expect tab.is_visible("Only your own lines can be moved, and only until they're laid.")
    office = town.open_street(town.chief)
    expect not office.is_visible("Place a line")
    office.visit(town.form_address())
    expect office.is_visible("Only a service's engineers place lines.")
  })
}

test "a line follows a drag and the arrow keys, even when zoomed in" {
  play(() => {
    town = Town()
    id = town.place(town.omar, Plan { ..sewer, depth: 1 })
    tab = town.open_form(town.omar, id)
    tab.resize(1280, 1000)
    if each(false, true) {
      tab.click("Zoom in")
      wait(1s)
    }

    // These are in the drawing's units, and not in pixels.
    (x, y, meter) = (600.0, 209.2, 88.33)
    tab.point_at(css(".drawing"), x, y)
    tab.pointer_down()
    tab.point_at(css(".drawing"), x - 2.0 * meter, y + 0.5 * meter)
    tab.pointer_up()
    tab.point_at(css(".drawing"), x, y)
    expect (tab.value("Position (m)"), tab.value("Depth (m)")) == ("4.00", "1.50")

    for key in ["right", "right", "left", "up", "up", "down"] { tab.press_in(css(".handle"), key) }
    tab.click("Save")
    expect town.line(id).plan == Plan { ..sewer, position: 4.05, depth: 1.45 }
  })
}

test "an engineer records a line as laid, and it can't be moved again" {
  play(() => {
    town = Town.busy()
    tab = town.open_street(town.omar)
    tab.click("Select T1")
    expect not tab.is_visible("Move or edit") and not tab.is_visible("Record as laid")
    tab.press_in("Select S1", "enter")
    expect tab.texts(css(".line-panel dd"))
      == ["6.00 m", "2.70 m", "200 mm", "1", "3.70 m", "0.70 m", "3.00 m", "Sloped"]
    expect tab.is_visible("Move or edit")

    tab.click("Record as laid")
    expect tab.is_visible("Laid on that day, it will have 1 clash.")
      and tab.value("Day it was laid") == "2027-03-01"
    expect tab.has_text(css("dialog"), "6.00 m from the left boundary and 2.70 m deep")
    tab.type("Day it was laid", "2027-03-02")
    tab.click("Record it")
    expect tab.is_visible("That day hasn't come yet.")
    tab.type("Day it was laid", "2027-02-27")
    tab.click("Record it")
    expect tab.is_visible("Omar · Laid 27 Feb 2027") and tab.is_visible("Can't be moved")
    expect not tab.is_visible("Move or edit") and tab.texts(css("hgroup .badge")) == ["1 clash"]
  })
}

test "an engineer removes a line, once they've confirmed it" {
  play(() => {
    town = Town()
    tab = town.open_panel(town.omar, town.place(town.omar, sewer))
    tab.click("Remove")
    tab.click("Cancel")
    expect town.lines().size == 1
    tab.click("Remove")
    tab.click("Remove it")
    expect town.lines().is_empty() and tab.count(css(".label")) == 0
  })
}

test "an engineer is warned before recording a line as laid out of turn" {
  play(() => {
    (town, warning) = (Town(), "Laid on that day, it will have 1 clash.")
    deep = town.place(town.omar, sewer)
    shallow = town.place(town.salma, Plan { ..duct, date: march(25) })
    tab = town.open_panel(town.salma, shallow)
    expect tab.is_visible("No open clashes")
    tab.click("Record as laid")
    expect tab.is_visible(warning)

    town.lay(town.omar, deep)
    wait(5s)
    expect not tab.is_visible(warning)
    tab.type("Day it was laid", "2027-02-27")
    expect tab.is_visible(warning)
  })
}

test "a line is recorded with the day that its dialog showed, even if midnight comes first" {
  play(() => {
    town = Town()
    id = town.place(town.omar, sewer)
    wait(until_last_minute)
    tab = town.open_panel(town.omar, id)
    tab.click("Record as laid")
    expect tab.value("Day it was laid") == "2027-03-01"
    wait(2m)
    tab.click("Record it")
    expect town.line(id).laid?.day == march(1)
  })
}

const plan_labels: List<Text> = [
  "What it is", "Position (m)", "Depth (m)", "Size (mm)", "Trench walls", "Laying date",
  "Days of work",
]

type Form = placing | moving | recording
type News = midnight | wider_street | other_ground | new_gaps | new_line

// Opens one of Omar's forms and begins it, and returns the labels of its fields.
fn begin_form(town: Town, form: Form) -> (BrowserTab, List<Text>) {
  id = town.place(town.omar, sewer)
  tab = town.open_panel(town.omar, id)
  tab.click(match form {
    :placing => "Place a line"
    :moving => "Move or edit"
    :recording => "Record as laid"
  })

  if form is :recording { return (tab, ["Day it was laid"]) }
  tab.type("What it is", "Storm drain")
  (tab, plan_labels)
}

fn bring_news(town: Town, news: News) {
  match news {
    :midnight => wait(2m)
    :wider_street => town.edit_street(Street { ..nile_street, width: 20 })
    :other_ground => town.edit_street(Street { ..nile_street, ground: :sand })
    :new_line => _ = town.place(town.salma, duct)
    :new_gaps => {
      var stricter = placeholders
      stricter.gaps.sewer_sewer = 2
      _ = town.chief.send(Server.rulebook.update(Edit.of(placeholders, stricter)))
    }
  }
}

test "nothing that happens in the town changes a form that an engineer has begun" {
  set_time_limit(2m)
  play(() => {
    town = Town()
    wait(until_last_minute)
    (tab, labels) = begin_form(town, each(Form.all))
    shown = labels.map(label => tab.value(label))
    bring_news(town, each(News.all))
    wait(5s)
    expect labels.map(label => tab.value(label)) == shown
  })
}

type Way = typing | nudging | suggestion
type Absence = reload | back | link

fn change_plan(tab: BrowserTab, way: Way) {
  match way {
    :typing => tab.type("Depth (m)", "3.00")
    :nudging => tab.press_in(css(".handle"), "left")
    :suggestion => tab.click("Shore the trench")
  }
}

fn leave_and_return(tab: BrowserTab, absence: Absence) {
  editor = tab.address()
  if absence is :reload { return tab.reload() }
  tab.click("Standards")
  if absence is :back { tab.back() } else { tab.visit(editor) }
}

test "a plan is kept until it's saved or canceled, however it was made" {
  set_time_limit(3m)
  play(() => {
    town = Town()
    town.lay(town.salma, town.place(town.salma, duct))
    id = town.place(town.omar, Plan { ..sewer, position: 8.2 })
    tab = town.open_form(town.omar, each(none, some(id)))
    (editor, at_first) = (tab.address(), plan_labels.map(label => tab.value(label)))
    tab.type("What it is", "Storm drain")
    change_plan(tab, each(Way.all))
    made = plan_labels.map(label => tab.value(label))
    leave_and_return(tab, each(Absence.all))
    expect plan_labels.map(label => tab.value(label)) == made

    ending = each("Save", "Cancel")
    tab.click(ending)
    tab.visit(editor)
    is_moved = ending == "Save" and editor.ends_with(id)
    expect plan_labels.map(label => tab.value(label)) == if is_moved { made } else { at_first }
  })
}

test "a new line can be finished the next day, with no talk of someone else's change" {
  play(() => {
    town = Town()
    first_tab = town.open_form(town.omar)
    first_tab.type("Laying date", "2027-03-20")
    first_tab.close()
    wait(24h)
    tab = town.open_form(town.omar)
    tab.click("Continue here")
    tab.click("Save")
    expect town.lines().map(it => it.plan.date) == [march(20)]
  })
}

test "a new line that was kept on the device can be discarded" {
  play(() => {
    town = Works().town
    first_tab = town.open_form(town.omar)
    first_tab.type("Position (m)", "4")
    first_tab.close()
    tab = town.open_form(town.omar)
    expect tab.value("Position (m)") == "4.00"
    expect tab.is_visible("You typed this earlier, and it hasn't been saved.")
    tab.click("Discard")
    expect tab.value("Position (m)") == "6.00"
    tab.reload()
    expect tab.value("Position (m)") == "6.00" and town.lines().size == 3
  })
}
