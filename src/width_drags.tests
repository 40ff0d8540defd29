// Lines that are being dragged as the street's width changes.
import test_tabs { BrowserTab, css }
import server/scenarios { wait }
import ../share/measures { Meters }
import ../share/widths { Side }
import ./main { play }
import ./screens { measured }
import ./town { Works }

with scenarios, test_tabs

const field = "Position (m)"

// A meter in the drawing's units, in which the street of 12 m begins at x = 70, and y = 112.
const meter = 88.33

fn point_at(tab: BrowserTab, across: F64, down: F64) {
  tab.point_at(css(".drawing"), 70.0 + across * meter, 112.0 + down * meter)
}

// Puts the form's line at this position if it's new, and takes hold of it there.
fn take_hold(tab: BrowserTab, position: Int, is_new: Bool = true) {
  tab.resize(1280, 1000)
  if is_new { tab.type(field, "{position}.00") }
  point_at(tab, F64(position), if is_new { 2.65 } else { 2.8 })
  tab.pointer_down()
}

test "a line that's dragged straight down keeps its place as the left boundary moves" {
  play(() => {
    Works { town, s1, .. } = Works()
    (is_new, position, expected, depth) =
      each((true, 9, "11.00", "3.20"), (false, 6, "8.00", "3.25"))
    tab = town.open_form(town.omar, if is_new { none } else { s1 })
    take_hold(tab, position, is_new: is_new)
    point_at(tab, F64(position), 3.0)
    town.set_width(14, :left)
    wait(5s)
    expect tab.value(field) == expected
    expect measured(tab, ".positions text:last-of-type", ["x"]) == "1130.0"
    point_at(tab, F64(position), 3.35)
    tab.pointer_up()
    expect tab.value(field) == expected

    tab.click("Save")
    if not is_new {
      expect town.line(s1).plan.depth == 2.7
      tab.click("Save")
    }

    saved = town.lines()[if is_new { 3 } else { 0 }].plan
    expect "{saved.position}" == expected and "{saved.depth}" == depth
  })
}

// The three positions are the pointer's: at first, as the width changes, and when it lets go.
test "however the width changes, a line is saved where it was dragged to, or else refused" {
  set_time_limit(5m)
  play(() => {
    town = Works().town
    (first, middle, last) = each((5, 7, 8), (1, 5, 5), (5, 1, 1), (1, 1, 1), (11, 11, 11))
    (width, side, left_gain) =
      each((14, Side.left, 2), (14, Side.both, 1), (10, Side.left, -2), (10, Side.right, 0))
    tab = town.open_form(town.omar)
    take_hold(tab, first)
    point_at(tab, F64(middle), 3.0)
    town.set_width(Meters.units(100 * width), side)
    wait(5s)
    point_at(tab, F64(last), 3.35)
    tab.pointer_up()

    expected = last + left_gain
    expect tab.value(field) == "{expected}.00"
    tab.click("Save")
    saved = town.lines()[3..].map(it => "{it.plan.position}")
    expect if 0 < expected < width { saved == ["{expected}.00"] } else { saved.is_empty() }
  })
}

test "a line can be dragged onto ground that's gained meanwhile, as far as the new boundary" {
  play(() => {
    town = Works().town
    tab = town.open_form(town.omar)
    take_hold(tab, 1)
    town.set_width(12.5, :left)
    wait(5s)
    point_at(tab, -0.2, 3.0)
    expect tab.value(field) == "0.30"
    point_at(tab, -0.7, 3.0)
    expect tab.value(field) == "0.15"
  })
}
