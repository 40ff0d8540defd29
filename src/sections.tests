// These read a street's screen back, and compare it with figures that were worked out by hand.
import test_tabs { css }
import server/scenarios { becomes_true, wait }
import ../share/line { Plan }
import ../share/section { march }
import ../share/street { Street }
import ./main { play }
import ./screens { clashes_on, dig_order_on, measured }
import ./town { Town, Works, duct, long_sewer, nile_street, sewer }

with scenarios, test_tabs

// The drawing is 4 m deep, at 88⅓ units to the meter. The street begins at x = 70, and y = 112.
test "lines and trenches are drawn to scale" {
  play(() => {
    town = Town()
    _ = town.place(town.omar, sewer)
    town.lay(town.salma, town.place(town.salma, duct))
    tab = town.open_street(town.chief)
    expect measured(tab, ".sewer .bore", ["cx", "cy", "r"]) == "600.0 359.3 8.8"
    expect measured(tab, ".laid .bore", ["cx", "cy"]) == "688.3 169.4"
    expect tab.attribute(css(".drawing .uncovering"), "points")
      == "436.6,112.0 569.1,377.0 630.9,377.0 763.4,112.0"
    expect measured(tab, ".marked .bore", ["cx"]) == "688.3"
    expect tab.texts(css(".label text")) == ["S1", "3.70 m wide", "T1", "1.40 m wide"]
    expect tab.texts(css(".depths text")) == ["1 m", "2 m", "3 m", "4 m"]
    expect measured(tab, ".positions text:last-of-type", ["x"]) == "1130.0"

    // The sewer has to stay 0.75 m from the duct, whose radius is 0.05 m.
    tab.click(css(".label.sewer .name"))
    expect measured(tab, ".gap-ring", ["cx", "r"]) == "688.3 70.7"
  })
}

test "lines that are too close are marked, until one of them moves" {
  play(() => {
    town = Town()
    _ = town.place(town.omar, sewer)
    id = town.place(town.salma, Plan { ..duct, position: 6.5, depth: 2.1 })
    tab = town.open_street(town.omar)
    expect measured(tab, ".too-close", ["x1", "y1", "x2", "y2"]) == "600.0 359.3 644.2 301.9"
    expect tab.count(css(".drawing .marked")) == 2
    town.update(town.salma, id, Plan { ..duct, position: 10 })
    expect becomes_true(
      5s,
      () => tab.count(css(".drawing .too-close, .drawing .marked, .drawing .uncovering")) == 0,
    )
  })
}

test "a street lists its clashes, and who digs first" {
  play(() => {
    town = Town.busy()
    tab = town.open_street(town.chief)
    expect clashes_on(tab) == [
      "S1's trench would uncover T1",
      "S1 is due on 20 Mar 2027, and T1 is due on 10 Mar 2027. S1 has to be laid first.",
      "S1 and W1 are too close",
      "They're 1.34 m apart, and need 1.50 m. One of them has to move.",
    ]
    expect tab.texts(css(".clashes a"))[..2] == ["S1 Foul sewer · Omar", "T1 Fiber duct · Salma"]
    expect dig_order_on(tab)
      == [
        "1 | S1 | Due 20 Mar 2027",
        "2 | T1 | Due 10 Mar 2027 | Must wait for S1",
        "3 | W1 | Due 22 Mar 2027",
        "4 | P1 | Due 24 Mar 2027",
        "5 | P2 | Due 28 Mar 2027 | Must wait for P1",
      ].join(" | ")
    expect tab.texts(css(".dig-order .danger")) == ["Must wait for S1"]

    town.lay(town.omar, town.lines()[0].id)
    wait(5s)
    expect dig_order_on(tab).starts_with("1 | T1 | Due 10 Mar 2027 | 2 | W1")
  })
}

test "a sewer that falls behind comes to clash, and that's still shown once it's built" {
  play(() => {
    town = Town()
    (deep, shallow) = (
      town.place(town.omar, Plan { ..sewer, date: march(1) }),
      town.place(town.salma, Plan { ..duct, date: march(2) }),
    )
    on_time = town.open_street(town.salma)
    expect on_time.is_visible("Nothing clashes in this street.")
    on_time.close()

    wait(24h)
    tab = town.open_street(town.salma)
    expect clashes_on(tab)[1]
      == "S1 is overdue, and T1 is due on 2 Mar 2027. S1 has to be laid first."

    town.lay(town.salma, shallow, march(2))
    wait(5s)
    expect clashes_on(tab)[1]
      == "S1 is overdue, and T1 was laid on 2 Mar 2027. T1 can't move, so S1's trench has to miss it."
    expect dig_order_on(tab) == "1 | S1 | Overdue since 1 Mar 2027 | Would uncover T1"

    town.lay(town.omar, deep, march(2))
    wait(5s)
    expect clashes_on(tab)[0] == "S1's trench may have uncovered T1" and tab.is_visible("Built")
    expect tab.is_visible("There's nothing left to dig.")
  })
}

test "of two lines in one spot neither can go first, and once one is laid the other has to move" {
  play(() => {
    town = Town()
    (first, second) = (town.place(town.omar, sewer), town.place(town.salma, sewer))
    tab = town.open_street(town.omar)
    expect clashes_on(tab)[1..3] == [
      "They overlap, and need 0.75 m. One of them has to move.",
      "Neither S1 nor T1 can go first",
    ]
    expect tab.texts(css(".dig-order .turn")) == ["?", "?"]

    is_sewer_laid = each(true, false)
    if is_sewer_laid { town.lay(town.omar, first) } else { town.lay(town.salma, second) }
    wait(5s)
    expect clashes_on(tab)[1].ends_with(
      if is_sewer_laid {
        "S1 is laid, so T1 has to move."
      } else {
        "T1 is laid, so S1 has to move."
      }
    )
  })
}

test "a line in a stuck line's trench is stuck too, and the digging order says why" {
  play(() => {
    town = Works().town
    _ = town.place(town.omar, long_sewer)
    tab = town.open_street(town.omar)
    expect tab.texts(css(".dig-order .turn, .dig-order .tag"))
      == ["1", "P1", "?", "S1", "?", "S2", "?", "T1"]
    expect tab.is_visible(
      "The lines marked ? are held up by trenches that pass through each other's lines."
    )
  })
}

test "every screen fits a phone, and a link to a line brings its drawing into view" {
  play(() => {
    town = Town.busy()
    tab = town.omar.open_tab("/")
    tab.resize(390, 800)
    street = "/streets/{town.street}"
    paths: List<Text> = ["/", "/clashes", "/schedule", "/standards", town.form_address(), street]
    for path in paths {
      tab.visit(path)
      expect not tab.overflows_horizontally(css("html"))
    }

    tab.click(css("table a", text: "P2 Street lighting"))
    wait(1s)
    expect tab.bounding_box(css(".drawing")).y > 0.0
  })
}

test "on a phone, the drawing's and the chart's words can be read, and none covers another" {
  set_time_limit(2m)
  play(() => {
    town = Town.busy()
    if each(false, true) {
      town.edit_street(Street { ..nile_street, width: 60, ground: :sand })
      for _ in 0..34 {
        _ = town.place(town.omar, Plan { ..sewer, depth: 12, work_days: 365 })
      }
    }

    tab = town.open_street(town.omar)
    for width in [320, 390, 844] {
      tab.resize(width, 800)
      wait(1s)
      plate = tab.bounding_box(css(".drawing"))
      expect not tab.overflows_horizontally(css("html"))
      for words in [".label text", ".depths text", ".positions text", ".axis span"] {
        boxes = tab.bounding_boxes(css(words))
        expect boxes.size >= 2 and boxes.all(box => box.height >= 12.0)
        for at, box in boxes {
          expect not boxes[..at].any(other => other.overlaps(box))
          expect box.x >= plate.x - 1.0 and box.x + box.width <= plate.x + plate.width + 1.0
          expect box.y >= plate.y
        }
      }
    }
  })
}
