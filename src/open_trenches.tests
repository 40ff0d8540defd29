// Trenches that would be open together.
import test_tabs { css }
import server/scenarios
import ../share/line { Plan }
import ../share/measures { Meters }
import ../share/section { march }
import ./main { play }
import ./screens { clashes_on, measured }
import ./town { Works, late_cable, long_cable, long_sewer }

with scenarios, test_tabs

const headline = "S1's and P1's trenches would be open together"
const remedy = "They need different days, or more ground between them."

test "both engineers are told the days that they share, and the ground that's left" {
  play(() => {
    works = Works()
    Works { town, karim, p1, .. } = works
    shared = "from 14 Mar 2027 to 18 Mar 2027"
    (day, centimeters, facts) = each(
      (18, 950, "{shared}, with 0.69 m between them where 1.00 m is needed"),
      (11, 950, "on 11 Mar 2027, with 0.69 m between them where 1.00 m is needed"),
      (18, 980, "{shared}, with 0.99 m between them where 1.00 m is needed"),
      (18, 881, "{shared}, with 0.00 m between them where 1.00 m is needed"),
      (18, 880, "{shared}, and they overlap"),
    )
    town.update(karim, p1, Plan {
      ..long_cable,
      date: march(day),
      position: Meters.units(centimeters),
    })

    expect works.open_counts() == [1, 0, 1]
    for tab in [karim.open_tab("/clashes"), town.open_street(town.omar)] {
      expect clashes_on(tab) == [headline, "Both are open {facts}. {remedy}"]
    }

    town.update(karim, p1, Plan { ..late_cable, position: 9.81 })
    expect works.open_counts() == [0, 0, 0]
  })
}

// The street begins at x = 70, and has 88⅓ units to the meter.
test "the ground between them is marked on the drawing, and the clash is counted" {
  play(() => {
    town = Works(p1: late_cable).town
    tab = town.open_street(town.salma)
    expect measured(tab, ".open-together", ["x1", "x2", "y1"]) == "763.4 824.4 112.0"
    expect tab.count(css(".drawing .crowded:is(.sewer, .power)")) == 2
    expect tab.count(css(".drawing :is(.crowded, .uncovering)")) == 2
    expect tab.texts(css("hgroup .badge, table td:last-child")) == ["1 clash", "1", "1", "0"]
    tab.click("Streets")
    expect tab.count(css(".thumbnail .open-together")) == 1
    expect tab.texts(css(".stats dd")).last() == "1"
  })
}

test "the key draws them as the drawing does, and not as a trench that uncovers a line" {
  play(() => {
    town = Works(p1: late_cable).town
    tab = town.open_street(town.salma)
    expect tab.texts(css(".legend li:has(.crowded):has(.open-together)")) == ["Open together"]
    expect tab.texts(css(".legend li:has(.uncovering)")) == ["Uncovers a line"]
    expect tab.count(css(".drawing .crowded")) == 2 and tab.count(css(".drawing .uncovering")) == 0
  })
}

test "the clash shows before saving, and each suggestion clears it and keeps the days" {
  play(() => {
    works = Works()
    tab = works.town.open_form(works.karim, works.p1)
    tab.type("Laying date", "2027-03-18")
    expect tab.is_visible("1 clash") and clashes_on(tab)[0] == headline
    expect tab.count(css(".drawing .open-together")) == 1
    (suggestion, expected) = each(
      ("Lay it on 10 Mar 2027", long_cable),
      ("Shore the trench", Plan { ..late_cable, walls: :shored }),
      ("Move it to 9.85 m", Plan { ..late_cable, position: 9.85 }),
    )
    if suggestion.starts_with("Lay") { tab.type("Laying date", "2027-03-17") }
    tab.click(suggestion)
    tab.click("Save")
    expect works.town.line(works.p1).plan == expected and works.open_counts() == [0, 0, 0]
  })
}

test "the clash goes if a trench is shored or closed" {
  play(() => {
    works = Works(p1: late_cable)
    if each(true, false) {
      works.town.update(works.town.omar, works.s1, Plan { ..long_sewer, walls: :shored })
    } else {
      works.town.lay(works.karim, works.p1)
    }

    expect works.open_counts() == [0, 0, 0]
  })
}

const ground_field = "Ground to leave (m)"

test "only the chief sets the ground to leave, up to 10 m, and exactly that much is enough" {
  play(() => {
    works = Works(p1: late_cable)
    expect works.karim.open_tab("/standards").is_disabled(ground_field)
    office = works.town.chief.open_tab("/standards")
    expect office.value(ground_field) == "1.00"
    for (typed, count) in [("0.70", 1), ("0.69", 0), ("10", 1), ("0", 0), ("10.01", 0)] {
      office.type(ground_field, typed)
      office.click("Save")
      expect works.open_counts() == [count, 0, count]
    }

    expect office.is_visible("Enter from 0 to 10 m.")
  })
}
