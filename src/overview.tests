// The screens that cover the whole town.
import calls { Edit }
import test_tabs { BrowserTab, css }
import server/scenarios { wait }
import ../share/line { Plan }
import ../share/section { march }
import ../share/standards { placeholders }
import ../share/sketch { Sketch }
import ../share/street { Street }
import ./account { signed_in }
import ./main { play }
import ./rulebook
import ./streets
import ./town { Town, Works, duct, nile_street, sewer }
import ./lines

with scenarios, test_tabs

// The count in the bar, and then each clash's headline.
fn summary(tab: BrowserTab) -> List<Text> { tab.texts(css("nav .badge, .clashes h3")) }

const uncovering = "S1's trench would uncover T1"
const crowding = "S1 and W1 are too close"

test "a clash is put to both of its engineers, and goes for both when either mends it" {
  play(() => {
    town = Town.busy()
    (omar, salma) = (town.omar.open_tab("/clashes"), town.salma.open_tab("/clashes"))
    expect summary(omar) == ["2", uncovering, crowding]
    expect summary(salma) == ["1", uncovering]
    expect summary(signed_in("mona").open_tab("/clashes")) == ["1", crowding]
    expect summary(signed_in("karim").open_tab("/clashes")).is_empty()
    expect summary(town.chief.open_tab("/clashes")) == ["2", uncovering, crowding]

    town.update(town.salma, town.lines()[1].id, Plan { ..duct, date: march(21) })
    wait(5s)
    expect summary(omar) == ["1", crowding] and salma.is_visible("There's nothing to sort out.")
  })
}

test "the street with the most open clashes is listed first" {
  play(() => {
    town = Town()
    palm_street = town.chief.send(Server.streets.add(Street { ..nile_street, name: "Palm Street" }))
    for street in [town, Town { ..town, street: palm_street }] {
      _ = (street.place(town.omar, sewer), street.place(town.salma, duct))
    }

    _ = town.salma.send(Server.lines.place(palm_street, Sketch(Plan { ..duct, position: 5 }, 0)))
    tab = town.omar.open_tab("/clashes")
    expect tab.texts(css("nav .badge, main h2")) == ["3", "Palm Street", "Nile Street"]
  })
}

test "clashes come ten streets to a page, and a page that has gone gives way to the last" {
  play(() => {
    town = Town()
    for number in 1..=10 {
      street = town.chief.send(Server.streets.add(Street { ..nile_street, name: "Road {number}" }))
      road = Town { ..town, street }
      _ = (road.place(town.omar, sewer), road.place(town.salma, duct))
      _ = road.place(town.salma, Plan { ..duct, position: 5 })
    }

    (id, _) = (town.place(town.omar, sewer), town.place(town.salma, duct))
    tab = town.omar.open_tab("/clashes")
    first_page = List.filled_by(10, i => "Road {i + 1}")
    expect tab.texts(css("nav .badge")) == ["21"] and tab.texts(css("main h2")) == first_page
    tab.click("Page 2")
    expect tab.texts(css("nav .badge, main h2")) == ["21", "Nile Street"]

    town.update(town.omar, id, Plan { ..sewer, walls: :shored })
    wait(5s)
    expect tab.texts(css("nav .badge")) == ["20"] and tab.texts(css("main h2")) == first_page
  })
}

test "a wider gap is put to the engineers at once" {
  play(() => {
    town = Town.busy()
    karim = signed_in("karim").open_tab("/clashes")
    var stricter = placeholders
    stricter.gaps.power_power = 0.6
    _ = town.chief.send(Server.rulebook.update(Edit.of(placeholders, stricter)))
    wait(5s)
    expect summary(karim) == ["1", "P1 and P2 are too close"]
  })
}

test "a clash that has been built is still shown to both, but isn't counted" {
  play(() => {
    town = Town()
    town.lay(town.salma, town.place(town.salma, duct))
    town.lay(town.omar, town.place(town.omar, sewer))
    for engineer in [town.omar, town.salma] {
      expect summary(engineer.open_tab("/clashes")) == ["S1's trench may have uncovered T1"]
    }

    home = town.omar.open_tab("/")
    expect home.texts(css(".stats dd, .caption .badge"))
      == ["1", "2 of 2", "0", "0", "No open clashes"]
    street = town.open_street(town.omar)
    expect street.is_visible("No open clashes")
    expect street.texts(css("tbody td:last-child")) == ["0", "0"]
  })
}

test "the first screen adds up the town, and has a card for each street" {
  play(() => {
    town = Town.busy()
    wait(48h)
    tab = town.salma.open_tab("/")
    expect tab.texts(css(".stats dd")) == ["3", "2 of 8", "1", "2"]
    expect tab.texts(css(".caption > *")).join(" | ")
      == [
        "Market Avenue | No open clashes | 24.00 m wide · 1 of 2 laid",
        "Nile Street | 2 clashes | 12.00 m wide · 1 of 6 laid",
        "شارع حسن فتحي | 24.00 m wide · No lines yet",
      ].join(" | ")
  })
}

test "a large town's streets come in pages, and a search covers them all" {
  play(() => {
    chief = signed_in("chief")
    for number in 11..=30 {
      _ = chief.send(Server.streets.add(Street { ..nile_street, name: "Road {number}" }))
    }

    tab = chief.open_tab("/")
    expect tab.count(css(".caption")) == 18
    tab.click(css("button", text: "2"))
    expect tab.texts(css(".caption h2")) == ["Road 29", "Road 30"]
    tab.type("Find a street", "12")
    expect tab.texts(css(".caption h2")) == ["Road 12"]
  })
}

test "a search that finds no street says so" {
  play(() => {
    tab = Works().town.salma.open_tab("/")
    tab.type("Find a street", "palm")
    expect tab.is_visible("No street has that in its name.") and tab.count(css(".caption")) == 0
  })
}

fn table_rows(tab: BrowserTab) -> List<Text> {
  tab.texts(css("tbody :is(th, td)")).chunks(tab.count(css("thead th"))).map(row => row.join(" | "))
}

test "the schedule has every line by its date, and leads to the line's street" {
  play(() => {
    town = Town.busy()
    wait(48h)
    tab = town.chief.open_tab("/schedule")
    expect table_rows(tab) == [
      "W2 Irrigation | Nile Street | Mona | 1.00 | 1.92 | 1 | 1 Mar 2027 | Laid | 0",
      "S1 Foul sewer | Market Avenue | Omar | 2.70 | 8.50 | 1 | 1 Mar 2027 | Laid | 0",
      "W1 Drinking water main | Market Avenue | Mona | 1.60 | 4.80 | 1 | 2 Mar 2027 | Overdue | 0",
      "T1 Fiber duct | Nile Street | Salma | 0.60 | 1.40 | 1 | 10 Mar 2027 | Planned | 1",
      "S1 Foul sewer | Nile Street | Omar | 2.70 | 3.70 | 1 | 20 Mar 2027 | Planned | 2",
      "W1 Drinking water main | Nile Street | Mona | 1.60 | 2.80 | 1 | 22 Mar 2027 | Planned | 1",
      "P1 11 kV feeder | Nile Street | Karim | 1.00 | 1.92 | 1 | 24 Mar 2027 | Planned | 0",
      "P2 Street lighting | Nile Street | Karim | 0.60 | 1.30 | 1 | 28 Mar 2027 | Planned | 0",
    ]

    tab.click("T1 Fiber duct")
    expect tab.texts(css(".line-panel h2")) == ["T1 Fiber duct"]
    expect table_rows(tab).size == 6
    expect table_rows(tab)[1]
      == "T1 Fiber duct | Salma | 7.00 | 0.60 | 100 | 1.40 | 1 | 10 Mar 2027 | Planned | 1"
  })
}

test "the schedule is searched by a line's name or its tag, and filtered by its status" {
  play(() => {
    Works { town, t1, .. } = Works()
    town.lay(town.salma, t1)
    tab = town.chief.open_tab("/schedule")
    for (search, tags) in [("feeder", "P1"), ("S1", "S1"), ("", "T1 P1 S1")] {
      tab.type("Search", search)
      wait(1s)
      expect tab.texts(css("tbody .tag")).join(" ") == tags
    }

    tab.click("Filter by Status")
    expect tab.texts(css("[popover] label")) == ["Planned 2", "Overdue 0", "Laid 1"]
    tab.click(css("[popover] label", text: "Laid 1"))
    expect tab.texts(css("tbody .tag")) == ["T1"]
  })
}
