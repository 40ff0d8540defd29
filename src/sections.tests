// These read a street's screen back, and compare it with figures that were worked out by hand.
import test_tabs { BrowserTab, css }
import server/scenarios { becomes_true }
import ../share/line { Plan }
import ./main { play }
import ./town { Town, duct, sewer }

with scenarios, test_tabs

// The shape's attributes, to a tenth of the drawing's unit.
pub fn measured(tab: BrowserTab, shape: Str, names: [Str]) -> Text {
  values = names.map(name => tab.attribute(css(".drawing {shape}"), name)?.to_float())
  values.map(value => value?.to_fixed(1) else "none").join(" ")
}

// The drawing is 4 m deep, at 88⅓ units to the meter. The street begins at x = 70, and y = 112.
test "lines and trenches are drawn to scale" {
  play(() => {
    town = Town()
    _ = town.place(town.omar, sewer)
    town.lay(town.salma, town.place(town.salma, duct))
    tab = town.open_street(town.chief)
    expect measured(tab, ".sewer .bore", ["cx", "cy", "r"]) == "600.0 359.3 8.8"
    expect measured(tab, ".laid .bore", ["cx", "cy"]) == "688.3 169.4"
    expect tab.attribute(css(".drawing .uncovering"), "points")
      == "436.6,112.0 569.1,377.0 630.9,377.0 763.4,112.0"
    expect measured(tab, ".marked .bore", ["cx"]) == "688.3"
    expect tab.texts(css(".label text")) == ["S1", "3.70 m", "T1", "1.40 m"]
    expect tab.texts(css(".depths text")) == ["1 m", "2 m", "3 m", "4 m"]
    expect measured(tab, ".positions text:last-of-type", ["x"]) == "1130.0"

    // The sewer has to stay 0.75 m from the duct, whose radius is 0.05 m.
    tab.click(css(".label.sewer .name"))
    expect measured(tab, ".gap-ring", ["cx", "r"]) == "688.3 70.7"
  })
}

test "lines that are too close are marked, until one of them moves" {
  play(() => {
    town = Town()
    _ = town.place(town.omar, sewer)
    id = town.place(town.salma, Plan { ..duct, position: 6.5, depth: 2.1 })
    tab = town.open_street(town.omar)
    expect measured(tab, ".too-close", ["x1", "y1", "x2", "y2"]) == "600.0 359.3 644.2 301.9"
    expect tab.count(css(".drawing .marked")) == 2
    town.update(town.salma, id, Plan { ..duct, position: 10 })
    expect becomes_true(
      5s,
      () => tab.count(css(".drawing .too-close, .drawing .marked, .drawing .uncovering")) == 0,
    )
  })
}
