// The dates that a line's form suggests.
import test_tabs { BrowserTab, css }
import server/scenarios { wait }
import ../share/line { Plan }
import ../share/section { march }
import ./main { play }
import ./town { Works, long_duct, long_sewer, until_last_minute }

with scenarios, test_tabs

fn suggestions_on(tab: BrowserTab) -> List<Text> { tab.texts(css(".halves .row button")) }

const other_ways: List<Text> = ["Shore the trench", "Move it to 5.40 m"]

// Work on T1 then begins on 5 March, so S1 has to be laid by the 4th.
fn open_late_sewer(works: Works) -> BrowserTab {
  works.town.update(works.town.salma, works.t1, Plan { ..long_duct, date: march(7) })
  works.town.omar.open_tab("/streets/{works.town.street}/lines/{works.s1}")
}

test "a date is only suggested if its first day hasn't passed, but any can be typed" {
  play(() => {
    works = Works()
    tab = open_late_sewer(works)
    expect suggestions_on(tab) == other_ways
    tab.type("Days of work", "5")
    expect suggestions_on(tab) == other_ways
    tab.type("Days of work", "4")
    expect suggestions_on(tab) == ["Lay it on 4 Mar 2027"] + other_ways

    tab.type("Days of work", "10")
    tab.type("Laying date", "2027-03-04")
    expect tab.is_visible("S1 clashes with nothing.")
    tab.click("Save")
    expect works.town.line(works.s1).plan == Plan { ..long_sewer, date: march(4) }
  })
}

test "a later date is suggested if the nearest would have had to begin already" {
  play(() => {
    Works { town, karim, p1, .. } = Works()
    tab = karim.open_tab("/streets/{town.street}/lines/{p1}")
    tab.type("Days of work", "12")
    tab.type("Laying date", "2027-03-12")
    expect suggestions_on(tab)[0] == "Lay it on 4 Apr 2027"
  })
}

test "a date that has to begin today is no longer suggested once midnight has passed" {
  play(() => {
    works = Works()
    wait(until_last_minute)
    tab = open_late_sewer(works)
    tab.type("Days of work", "4")
    expect suggestions_on(tab) == ["Lay it on 4 Mar 2027"] + other_ways
    wait(1m + 5s)
    expect suggestions_on(tab) == other_ways and tab.value("Days of work") == "4"
  })
}
