// The people and the street that most scenes begin with. A scene's today is 1 March 2027.
// This file has no tests.
import calls { Edit, Seen }
import test_tabs { BrowserTab }
import time
import server/scenarios { TestClient }
import ../share/line { Line, Plan }
import ../share/section { march }
import ../share/sketch { Sketch }
import ../share/street { Street, StreetWidth }
import ../share/widths { Side }
import ./account { signed_in }
import ./diary
import ./lines
import ./people { invited }
import ./sections
import ./streets

// From a scene's start to a minute before midnight in Cairo.
pub const until_last_minute = 12h + 59m

pub const nile_street = Street { name: "Nile Street", width: 12, sidewalk: 2, ground: :gravel }

// Omar is a sewer engineer, and Salma a telephone engineer.
pub data Town { chief: TestClient, omar: TestClient, salma: TestClient, street: Text }

pub fn Town.new() -> Town {
  chief = signed_in("chief")
  street = chief.send(Server.streets.add(nile_street))
  Town { chief, omar: invited("Omar", :sewer).0, salma: invited("Salma", :telephone).0, street }
}

// The sewer's trench is 3.7 m wide at the top, and passes through the duct, which is due sooner.
pub const sewer = Plan {
  name: "Foul sewer",
  position: 6,
  depth: 2.7,
  size: 200,
  walls: :sloped,
  date: march(20),
}

pub const duct = Plan {
  name: "Fiber duct",
  position: 7,
  depth: 0.6,
  size: 100,
  walls: :sloped,
  date: march(10),
}

// The sewer as a form sends it, in a street whose left boundary hasn't moved.
pub const sewer_sketch = Sketch(sewer, 0)

pub fn sewer_changed_to(plan: Plan) -> Edit<Sketch> { Edit.of(sewer_sketch, Sketch(plan, 0)) }

fn Town.sketch(self, plan: Plan) -> Sketch {
  Sketch(plan, @chief.send(Server.sections.get(@street)).section.left_gain)
}

pub fn Town.place(self, engineer: TestClient, plan: Plan) -> Text {
  engineer.send(Server.lines.place(@street, @sketch(plan)))
}

pub fn Town.update(self, engineer: TestClient, id: Str, plan: Plan) {
  _ = engineer.send(
    Server.lines.update(@street, id, Edit.of(@sketch(@line(id).plan), @sketch(plan)))
  )
}

pub fn Town.lay(self, engineer: TestClient, id: Str, day: time.Date = march(1)) {
  engineer.send(Server.lines.record_laid(@street, id, Seen.of(@line(id).plan), day))
}

pub fn Town.edit_street(self, street: Street, side: Side = :right) {
  saved = @chief.send(Server.sections.get(@street)).section.street
  _ = @chief.send(Server.streets.update(@street, Edit.of(saved, street), side: side))
}

pub fn Town.set_width(self, width: StreetWidth, side: Side) {
  @edit_street(Street { ..nile_street, width }, side: side)
}

pub fn Town.lines(self) -> List<Line> { @chief.send(Server.sections.get(@street)).section.lines }

pub fn Town.line(self, id: Str) -> Line {
  @lines().first_where(it => it.id == id) else panic("no such line")
}

// In the order in which the lines were placed, as in "6.00 7.00".
pub fn Town.positions(self) -> Text { @lines().map(it => "{it.plan.position}").join(" ") }

// The street's latest entries, newest first, each after its author's name.
pub fn Town.diary(self) -> List<Text> {
  @chief.send(Server.diary.page(@street, "")).entries.map(it => "{it.author} {it.text}")
}

// With the entry that the street began with, ten notes give its diary a second page.
pub fn Town.fill_diary(self, note_count: Int = 10) {
  for number in 1..=note_count { @chief.send(Server.diary.add_note(@street, "Note {number}")) }
}

pub fn Town.open_street(self, person: TestClient) -> BrowserTab {
  person.open_tab("/streets/{@street}")
}

// Opens the street with this line selected.
pub fn Town.open_panel(self, person: TestClient, id: Str) -> BrowserTab {
  person.open_tab("/streets/{@street}?line={id}")
}

// Opens this line's form, or with no id the form for a new line.
pub fn Town.open_form(self, person: TestClient, id: Str? = none) -> BrowserTab {
  person.open_tab(@form_address(id))
}

pub fn Town.form_address(self, id: Str? = none) -> Text {
  if id is some(line) { "/streets/{@street}/lines/{line}" } else { "/streets/{@street}/new" }
}

// Nile Street with three lines whose work takes days, and no clash. Karim is a power engineer.
pub data Works { town: Town, karim: TestClient, s1: Text, t1: Text, p1: Text }

// At the surface, their trenches are from 4.15 to 7.85 m, 6.30 to 7.70 m and 8.54 to 10.46 m.
pub const long_sewer = Plan { ..sewer, work_days: 10 }
pub const long_duct = Plan { ..duct, date: march(23), work_days: 3 }

pub const long_cable = Plan {
  name: "Feeder",
  position: 9.5,
  depth: 1,
  size: 160,
  walls: :sloped,
  date: march(10),
  work_days: 5,
}

// As P1, this would be open together with S1.
pub const late_cable = Plan { ..long_cable, date: march(18) }

// As T1, this would be uncovered by S1's trench. Work on it begins on 5 March.
pub const early_duct = Plan { ..long_duct, date: march(7) }

// For a clash, give T1 or P1 another plan.
pub fn Works.new(t1: Plan = long_duct, p1: Plan = long_cable) -> Works {
  (town, karim) = (Town(), invited("Karim", :power).0)
  s1 = town.place(town.omar, long_sewer)
  Works { town, karim, s1, t1: town.place(town.salma, t1), p1: town.place(karim, p1) }
}

// How many open clashes Omar, Salma and Karim each have.
pub fn Works.open_counts(self) -> List<Int> {
  [@town.omar, @town.salma, @karim].map(it => it.send(Server.sections.my_open_count()))
}

// A town with three streets, whose first has six lines. It's also good for screenshots.
pub fn Town.busy() -> Town {
  town = Town()
  (mona, karim) = (invited("Mona", :water).0, invited("Karim", :power).0)
  cable = Plan { ..duct, name: "11 kV feeder", position: 1.2, depth: 1, size: 160, date: march(24) }
  main = Plan {
    ..duct,
    name: "Drinking water main",
    position: 4.8,
    depth: 1.6,
    size: 300,
    date: march(22),
  }

  _ = town.place(town.omar, sewer)
  _ = town.place(town.salma, duct)
  _ = town.place(mona, main)
  _ = town.place(karim, cable)
  _ = town.place(karim, Plan {
    ..cable,
    name: "Street lighting",
    position: 1.7,
    depth: 0.6,
    size: 50,
    date: march(28),
  })

  town.lay(mona, town.place(mona, Plan {
    ..main,
    name: "Irrigation",
    position: 10.4,
    depth: 1,
    size: 160,
  }))

  for name in ["Market Avenue", "شارع حسن فتحي"] {
    street = Street { name, width: 24, sidewalk: 4, ground: :sand }
    elsewhere = Town { ..town, street: town.chief.send(Server.streets.add(street)) }
    if name != "Market Avenue" { continue }
    elsewhere.lay(town.omar, elsewhere.place(town.omar, Plan { ..sewer, position: 12, size: 800 }))
    _ = elsewhere.place(mona, Plan { ..main, date: march(2) })
  }

  town
}
