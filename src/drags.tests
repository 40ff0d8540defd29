// Lines that are being dragged as the street's width changes.
import test_tabs { BrowserTab, css }
import server/scenarios { wait }
import ./main { play }
import ./town { Works }

with scenarios, test_tabs

const field = "Position (m)"

// A meter in the drawing's units, in which the street of 12 m begins at x = 70, and y = 112.
const meter = 88.33

fn point_at(tab: BrowserTab, across: F64, down: F64) {
  tab.point_at(css(".drawing"), 70.0 + across * meter, 112.0 + down * meter)
}

// Opens a form for a new line or for S1, and takes hold of the line at this position.
fn take_hold(works: Works, is_new: Bool, position: Int) -> BrowserTab {
  path = if is_new { "new" } else { "lines/{works.s1}" }
  tab = works.town.omar.open_tab("/streets/{works.town.street}/{path}")
  tab.resize(1280, 1000)
  if tab.value(field) != "{position}.00" { tab.type(field, "{position}") }
  point_at(tab, F64(position), if is_new { 2.65 } else { 2.8 })
  tab.pointer_down()
  tab
}

test "a line that's dragged straight down keeps its place as the left boundary moves" {
  play(() => {
    works = Works()
    (is_new, position, expected, depth) =
      each((true, 9, "11.00", "3.20"), (false, 6, "8.00", "3.25"))
    tab = take_hold(works, is_new, position)
    point_at(tab, F64(position), 3.0)
    works.town.set_width(14, :left)
    wait(5s)
    expect tab.value(field) == expected
    point_at(tab, F64(position), 3.35)
    tab.pointer_up()
    expect tab.value(field) == expected

    tab.click("Save")
    if not is_new {
      expect works.town.line(works.s1).plan.depth == 2.7
      tab.click("Save")
    }

    saved = works.town.lines()[if is_new { 3 } else { 0 }].plan
    expect "{saved.position}" == expected and "{saved.depth}" == depth
  })
}
