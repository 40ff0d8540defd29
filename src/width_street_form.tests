// Changing a street's width on either side: the chief's form, and what the street then shows.
import test_tabs { BrowserTab, css }
import server/scenarios { wait }
import ./main { play }
import ./screens { clashes_on }
import ./town { Town, Works, late_cable, nile_street }
import ./sections
import ../share/street { Street }

with scenarios, test_tabs

fn begin_change(tab: BrowserTab, width: Str, side: Str) {
  tab.click("Edit the street")
  tab.type("Width (m)", width)
  tab.click(side)
}

fn preview_on(tab: BrowserTab) -> Text { tab.texts(css("fieldset [role=status]")).join("") }

// The table goes by laying date, so these are P1's, S1's and T1's.
fn positions_on(tab: BrowserTab) -> Text { tab.texts(css("table td:nth-child(3)")).join(" ") }

test "the chief adds 2 m on the left, and takes it away again" {
  play(() => {
    town = Works().town
    (tab, omar) = (town.open_street(town.chief), town.open_street(town.omar))
    begin_change(tab, "14", "On the left")
    expect preview_on(tab) == "The left gains 2.00 m, and the right doesn't change."
    tab.click("Save")
    wait(5s)
    expect positions_on(omar) == "11.50 8.00 9.00"
    omar.click("Select S1")
    expect omar.texts(css(".line-panel dd"))[0] == "8.00 m"
    omar.click("Move or edit")
    expect omar.value("Position (m)") == "8.00"

    // The street begins at x = 70, and now has 1060 / 14 units to the meter.
    expect tab.attribute(css(".drawing .sewer .bore"), "cx")?.starts_with("675.7") == true
    diary = tab.texts(css(".diary p"))
    expect diary[0]
      == "Chief engineer changed the street's width from 12.00 m to 14.00 m. The left gained 2.00 m, and the right didn't change."
    expect diary[3] == "Omar placed S1, “Foul sewer”, at 6.00 m and 2.70 m deep."

    begin_change(tab, "12", "On the left")
    expect preview_on(tab) == "The left loses 2.00 m, and the right doesn't change."
    tab.click("Save")
    expect positions_on(tab) == "9.50 6.00 7.00"
  })
}

test "the form says what each side would gain or lose, and that's what is saved" {
  play(() => {
    town = Works().town
    tab = town.open_street(town.chief)
    (width, side, left, right, positions) = each(
      ("14", "On the right", "doesn't change", "gains 2.00 m", "9.50 6.00 7.00"),
      ("12.05", "Half on each side", "gains 0.02 m", "gains 0.03 m", "9.52 6.02 7.02"),
      ("11.95", "Half on each side", "loses 0.02 m", "loses 0.03 m", "9.48 5.98 6.98"),
    )
    begin_change(tab, width, side)
    expect preview_on(tab) == "The left {left}, and the right {right}."
    tab.click("Save")
    expect positions_on(tab) == positions
  })
}

test "a change of width has an entry of its own, which says what each side gained or lost" {
  play(() => {
    town = Town()
    town.edit_street(Street { ..nile_street, width: 14 })
    town.edit_street(Street { ..nile_street, width: 11.5, sidewalk: 3 })
    expect town.open_street(town.omar).texts(css(".diary p")) == [
      "Chief engineer changed the street's width from 14.00 m to 11.50 m. The left didn't change, and the right lost 2.50 m.",
      "Chief engineer changed the street's sidewalks from 2.00 m to 3.00 m.",
      "Chief engineer changed the street's width from 12.00 m to 14.00 m. The left didn't change, and the right gained 2.00 m.",
      "Chief engineer added the street.",
    ]
  })
}

test "the right is chosen each time that the form opens, and a new street has no choice" {
  play(() => {
    town = Works().town
    tab = town.open_street(town.chief)
    begin_change(tab, "14", "On the left")
    ending = each("Save", "Cancel", "reload")
    if ending == "reload" { tab.reload() } else { tab.click(ending) }
    tab.click("Edit the street")
    expect tab.is_checked("On the right") and preview_on(tab) == "The width stays the same."
    tab.click("Cancel")
    tab.click("Streets")
    tab.click("Add a street")
    expect not tab.is_visible("On the right")
  })
}

test "a width that's refused is explained, and not even a new name is saved" {
  play(() => {
    town = Works().town
    at_first = town.chief.send(Server.sections.all())
    tab = town.open_street(town.chief)
    (width, sidewalk, message) = each(
      ("6.09", "2", "That would leave S1 outside the street."),
      ("60.01", "2", "Enter a width from 4 to 60 m."),
      ("7", "3.51", "The two sidewalks are wider than the street."),
    )
    begin_change(tab, width, "On the left")
    tab.type("Name", "Palm Street")
    tab.type("Sidewalk (m)", sidewalk)
    tab.click("Save")
    expect tab.is_visible(message) and tab.is_checked("On the left")
    expect town.chief.send(Server.sections.all()) == at_first
  })
}

test "if another chief changes the width first, the form stops and gives the new gains" {
  play(() => {
    town = Works().town
    tab = town.open_street(town.chief)
    begin_change(tab, "14", "On the left")
    town.set_width(13, :right)
    wait(5s)
    tab.click("Save")
    expect preview_on(tab) == "The left gains 1.00 m, and the right doesn't change."
    tab.click("Keep mine")
    tab.click("Save")
    expect positions_on(tab) == "10.50 7.00 8.00"
  })
}

test "a clash and its figures are the same once the left boundary has moved" {
  play(() => {
    town = Works(p1: late_cable).town
    tab = town.open_street(town.chief)
    at_first = clashes_on(tab)
    begin_change(tab, "14", "On the left")
    tab.click("Save")
    expect positions_on(tab) == "11.50 8.00 9.00"
    expect clashes_on(tab) == at_first and at_first[1].contains("with 0.69 m between them")
  })
}
