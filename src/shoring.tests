// Saying which trenches are shored, with no line selected.
import test_tabs { css }
import server/scenarios
import ../share/line { Line, Plan, Walls }
import ../share/measures { Meters }
import ./main { play }
import ./people { invited }
import ./screens { tags_marked }
import ./town { Town, Works, long_sewer, sewer }

with scenarios, test_tabs

const mark = "Shored"

// What's left of A4 between a browser's margins, in pixels.
const paper_width = 718

test "a contractor reads which trench is shored, on screen and on paper, even once it's laid" {
  play(() => {
    Works { town, s1, t1, .. } = Works()
    town.lay(town.salma, t1)
    town.update(town.omar, s1, Plan { ..long_sewer, walls: :shored })
    tab = town.open_street(invited("Dina").0)
    if each(false, true) {
      tab.resize(paper_width, 1000)
      tab.set_printing(true)
    }

    expect tab.is_visible("Nothing clashes in this street.")
    expect tags_marked(tab, ".dig-order li", mark) == ["S1"]
    for is_laid in [false, true] {
      if is_laid { town.lay(town.omar, s1) }
      for path in ["/streets/{town.street}", Text("/schedule")] {
        tab.visit(path)
        expect tags_marked(tab, "tbody tr", mark) == ["S1"]
      }
    }
  })
}

// Lines in one place are stuck in the digging order.
type Place = Int where 1 <= it <= 5
data Drawn { place: Place, walls: Walls, is_laid: Bool }

fn shored_among(lines: [Line]) -> List<Text> {
  lines.filter(it => it.plan.walls is :shored).map(it => it.tag()).sorted()
}

test "the tables and the digging order say it of just the shored trenches" (drawn: [Drawn; 4]) {
  set_time_limit(2m)
  play(() => {
    town = Town()
    for line in drawn {
      position = Meters.units(200 * line.place)
      id = town.place(town.omar, Plan { ..sewer, position, walls: line.walls })
      if line.is_laid { town.lay(town.omar, id) }
    }

    (lines, tab) = (town.lines(), town.open_street(town.salma))
    expect tags_marked(tab, ".dig-order li", mark)
      == shored_among(lines.filter(it => not it.is_laid()))
    expect tags_marked(tab, "tbody tr", mark) == shored_among(lines)
    tab.click("Schedule")
    expect tags_marked(tab, "tbody tr", mark) == shored_among(lines)
  })
}

test "both tables fit A4, even with long words, large figures and every mark" {
  play(() => {
    (town, (leaver, leaver_id)) = (Town.busy(), invited("Abdelrahman", :sewer))
    _ = town.place(leaver, Plan {
      ..sewer,
      name: "Telecommunications drain",
      position: 10,
      depth: 12,
      size: 3_000,
      walls: :shored,
      work_days: 365,
    })

    town.chief.send(Server.people.set_disabled(leaver_id, true))
    tab = town.salma.open_tab(each("/streets/{town.street}", Text("/schedule")))
    tab.resize(paper_width, 1000)
    tab.set_printing(true)
    last_column = tab.bounding_box(css("thead th:last-child"))
    expect last_column.x + last_column.width <= F64(paper_width)
    expect not tab.overflows_horizontally(css("html"))
  })
}
