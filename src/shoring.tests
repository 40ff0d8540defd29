// Saying which trenches are shored, with no line selected.
import test_tabs { BrowserTab, css }
import server/scenarios
import ../share/line { Plan }
import ./main { play }
import ./people { invited }
import ./town { Works, long_sewer }

with scenarios, test_tabs

// The tags of the rows that say so.
fn shored_in(tab: BrowserTab, rows: Str) -> List<Text> {
  tags = tab.texts(css("{rows} .tag"))
  var shored = List<Text>()
  for at, row in tab.texts(css(rows)) {
    if row.lower_ascii().contains("shored") { shored.push(tags[at]) }
  }

  shored.sorted()
}

// What's left of A4 between a browser's margins, in pixels.
const paper_width = 718

test "a contractor reads which trench is shored, on screen and on paper, even once it's laid" {
  play(() => {
    Works { town, s1, t1, .. } = Works()
    town.lay(town.salma, t1)
    town.update(town.omar, s1, Plan { ..long_sewer, walls: :shored })
    tab = town.open_street(invited("Dina").0)
    if each(false, true) {
      tab.resize(paper_width, 1000)
      tab.set_printing(true)
    }

    expect tab.is_visible("Nothing clashes in this street.")
    expect shored_in(tab, ".dig-order li") == ["S1"]
    for is_laid in [false, true] {
      if is_laid { town.lay(town.omar, s1) }
      for path in ["/streets/{town.street}", Text("/schedule")] {
        tab.visit(path)
        expect shored_in(tab, "tbody tr") == ["S1"]
      }
    }
  })
}
