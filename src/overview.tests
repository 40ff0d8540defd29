// The screens that cover the whole town.
import calls { Edit }
import test_tabs { BrowserTab, css }
import server/scenarios { wait }
import ../share/line { Plan }
import ../share/section { march }
import ../share/standards { placeholders }
import ../share/street { Street }
import ./account { signed_in }
import ./main { play }
import ./rulebook
import ./streets { nile_street }
import ./town { Town, duct, sewer }

with scenarios, test_tabs

// The count in the bar, and then each clash's headline.
fn summary(tab: BrowserTab) -> List<Text> { tab.texts(css("nav .badge, .clashes h3")) }

const uncovering = "S1's trench would uncover T1"
const crowding = "S1 and W1 are too close"

test "a clash is put to both of its engineers, and goes for both when either mends it" {
  play(() => {
    town = Town.busy()
    (omar, salma) = (town.omar.open_tab("/clashes"), town.salma.open_tab("/clashes"))
    expect summary(omar) == ["2", uncovering, crowding]
    expect summary(salma) == ["1", uncovering]
    expect summary(signed_in("mona").open_tab("/clashes")) == ["1", crowding]
    expect summary(signed_in("karim").open_tab("/clashes")).is_empty()
    expect summary(town.chief.open_tab("/clashes")) == ["2", uncovering, crowding]

    town.update(town.salma, town.lines()[1].id, Plan { ..duct, date: march(21) })
    wait(5s)
    expect summary(omar) == ["1", crowding] and salma.is_visible("There's nothing to sort out.")
  })
}

test "a wider gap is put to the engineers at once" {
  play(() => {
    town = Town.busy()
    karim = signed_in("karim").open_tab("/clashes")
    var stricter = placeholders
    stricter.gaps.power_power = 0.6
    _ = town.chief.send(Server.rulebook.update(Edit.of(placeholders, stricter)))
    wait(5s)
    expect summary(karim) == ["1", "P1 and P2 are too close"]
  })
}

test "a clash that has been built is still shown to both, but isn't counted" {
  play(() => {
    town = Town()
    town.lay(town.salma, town.place(town.salma, duct))
    town.lay(town.omar, town.place(town.omar, sewer))
    for engineer in [town.omar, town.salma] {
      expect summary(engineer.open_tab("/clashes")) == ["S1's trench may have uncovered T1"]
    }
  })
}

test "the first screen adds up the town, and has a card for each street" {
  play(() => {
    town = Town.busy()
    wait(48h)
    tab = town.salma.open_tab("/")
    expect tab.texts(css(".stats dd")) == ["3", "2 of 8", "1", "2"]
    expect tab.texts(css(".caption > *")).join(" | ")
      == [
        "Market Avenue | No clashes | 24.00 m wide · 1 of 2 laid",
        "Nile Street | 2 clashes | 12.00 m wide · 1 of 6 laid",
        "شارع حسن فتحي | 24.00 m wide · No lines yet",
      ].join(" | ")
  })
}

test "a large town's streets come in pages, and a search covers them all" {
  play(() => {
    chief = signed_in("chief")
    for number in 11..=30 {
      _ = chief.send(Server.streets.add(Street { ..nile_street, name: "Road {number}" }))
    }

    tab = chief.open_tab("/")
    expect tab.count(css(".caption")) == 18
    tab.click(css("button", text: "2"))
    expect tab.texts(css(".caption h2")) == ["Road 29", "Road 30"]
    tab.type("Find a street", "12")
    expect tab.texts(css(".caption h2")) == ["Road 12"]
  })
}
