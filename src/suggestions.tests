// The changes that a line's form suggests.
import calls { Edit }
import test_tabs { BrowserTab, css }
import server/scenarios { wait }
import ../share/line { Plan }
import ../share/section { march }
import ../share/standards { placeholders }
import ./main { play }
import ./rulebook
import ./town { Works, early_duct, long_sewer, until_last_minute }

with scenarios, test_tabs

fn suggestions_on(tab: BrowserTab) -> List<Text> { tab.texts(css(".halves .row button")) }

const other_ways: List<Text> = ["Shore the trench", "Move it to 5.40 m"]

// Work on the early duct begins on 5 March, so S1 has to be laid by the 4th.
test "a date is only suggested if its first day hasn't passed, but any can be typed" {
  play(() => {
    Works { town, s1, .. } = Works(t1: early_duct)
    tab = town.open_form(town.omar, s1)
    expect suggestions_on(tab) == other_ways
    tab.type("Days of work", "5")
    expect suggestions_on(tab) == other_ways
    tab.type("Days of work", "4")
    expect suggestions_on(tab) == ["Lay it on 4 Mar 2027"] + other_ways

    tab.type("Days of work", "10")
    tab.type("Laying date", "2027-03-04")
    expect tab.is_visible("S1 clashes with nothing.")
    tab.click("Save")
    expect town.line(s1).plan == Plan { ..long_sewer, date: march(4) }
  })
}

test "a later date is suggested if the nearest would have had to begin already" {
  play(() => {
    Works { town, karim, p1, .. } = Works()
    tab = town.open_form(karim, p1)
    tab.type("Days of work", "12")
    tab.type("Laying date", "2027-03-12")
    expect suggestions_on(tab)[0] == "Lay it on 4 Apr 2027"
  })
}

test "a date that has to begin today is no longer suggested once midnight has passed" {
  play(() => {
    Works { town, s1, .. } = Works(t1: early_duct)
    wait(until_last_minute)
    tab = town.open_form(town.omar, s1)
    tab.type("Days of work", "4")
    expect suggestions_on(tab) == ["Lay it on 4 Mar 2027"] + other_ways
    wait(1m + 5s)
    expect suggestions_on(tab) == other_ways and tab.value("Days of work") == "4"
  })
}

test "if no simple change clears a line's clashes, the form says so, and can still be saved" {
  play(() => {
    Works { town, s1, t1, .. } = Works()
    town.lay(town.salma, t1)
    var stricter = placeholders
    stricter.gaps.sewer_telephone = 10
    _ = town.chief.send(Server.rulebook.update(Edit.of(placeholders, stricter)))

    tab = town.open_form(town.omar, s1)
    expect tab.texts(css(".clashes h3"))
      == ["T1 and S1 are too close", "S1's trench would uncover T1"]
    expect tab.is_visible("No simple change of date, walls or position clears it.")
    expect suggestions_on(tab).is_empty()
    tab.type("Depth (m)", "2.8")
    tab.click("Save")
    expect town.line(s1).plan == Plan { ..long_sewer, depth: 2.8 }
  })
}
