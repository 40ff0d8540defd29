import ./clashes
import ./line { Plan, Walls }
import ./measures { Meters }
import ./section { laid, lasting, march, planned, section_of }

// Today is 10 March.
fn proposed(lines: List<Line>) -> Text {
  Timetable { turns, stuck } = of(section_of(lines))
  dated = turns.map(turn => "{turn.line.id} {turn.date()?.day else 0}")
  (dated + stuck.map(line => "({line.id})")).join(", ")
}

const sewer = lasting(10, planned(:sewer, 6, 2.7, 20))
fn duct_on(day: Int) -> Line { lasting(3, planned(:telephone, 7, 0.6, day)) }
fn cable_on(day: Int) -> Line { lasting(5, planned(:power, 9.5, 1, day)) }

expect proposed([]) == "" and of(section_of([laid(sewer)])).finish() is none

test "a line keeps its date if it can, even one that's before a deeper line's" {
  lines: List<Line> = [duct_on(23), cable_on(10), sewer]
  expect proposed(lines) == "sewer 20, power 10, telephone 23"
  expect of(section_of(lines)).finish() == march(23)
}

test "a line waits for each one that's in its way, at that one's proposed date" {
  expect proposed([duct_on(12), cable_on(18), sewer]) == "sewer 20, power 25, telephone 28"
}

test "a line takes a gap between two others only if all of its days fit" {
  expect proposed([duct_on(12), cable_on(28), sewer]) == "sewer 20, power 28, telephone 23"
  expect proposed([duct_on(12), cable_on(27), sewer]) == "sewer 20, power 27, telephone 30"
}

test "of two floors at one depth, the one further left goes first" {
  (left, right) = (planned(:water, 3, 1, 15), planned(:power, 5, 1, 15))
  expect proposed(each([left, right], [right, left])) == "water 15, power 16"
}

test "a deeper line waits for a trench that passes through its top" {
  deep = Line { ..sewer, plan: Plan { ..sewer.plan, depth: 1, size: 1_000, walls: :shored } }
  expect proposed([deep, planned(:water, 7.1, 1.7, 15)]) == "water 15, sewer 25"
}

test "a line with no date left in the calendar gets none, and nor does one in its trench" {
  var (last, water) = (sewer, planned(:water, 6, 1.5, 15))
  last.plan.date = Date { year: 9999, month: 12, day: 30 }
  lines: List<Line> = [last, water, planned(:telephone, 6, 0.6, 15)]
  expect proposed(lines) == "sewer 30, water 31, telephone 0"
  expect of(section_of(lines)).finish() == Date { year: 9999, month: 12, day: 31 }
}

test "no date clears a line that's too close, or a trench through a laid line" {
  (water, duct) = (planned(:water, 4.8, 1.6, 15), duct_on(5))
  other = each(water, laid(water), laid(duct))
  expect still_clashing(section_of([sewer, other]), sewer) == [other]
  expect still_clashing(section_of([sewer, duct]), sewer).is_empty()
  expect still_clashing(section_of([laid(sewer), duct]), duct).is_empty()
}

// ## Against a slow model, which is written from the ticket's words

pub type Step = Int where 0 <= it <= 20
pub data Drawn { across: Step, down: Step, day: Step, days: Step, walls: Walls, is_laid: u8 }

pub fn street_of(drawn: [Drawn]) -> Section {
  section_of(List.filled_by(drawn.size, at => {
    Drawn { across, down, day, days, walls, is_laid } = drawn[at]
    (position, depth) = (Meters.units(100 + 50 * across), Meters.units(50 + 30 * (down / 3)))
    var line = lasting(1 + days / 2, planned(:water, position, depth, 5 + day))
    line.id = "line {at}"
    line.plan.walls = walls
    if is_laid % 8 == 7 { laid(line) } else { line }
  }))
}

pub fn redated(line: Line, date: Date) -> Line { Line { ..line, plan: Plan { ..line.plan, date } } }

fn has_clash_of_dates(section: Section, line: Line, others: [Line]) -> Bool {
  clashes.against(section, line, others).any(clash => clash.problem is not :too_close)
}

fn by_the_model(section: Section) -> List<Line> {
  var dated = List<Line>(), remaining = dig_order.of(section).in_turn
  while not remaining.is_empty() {
    free = remaining.filter(line => remaining.all(other => not section.digs_through(other, line)))
    deepest = free.map(line => section.trench(line.plan).floor).max()
    equals = free.filter(line => section.trench(line.plan).floor == deepest)
    next = equals.min_by(line => line.plan.position) else panic("these lines aren't stuck")
    var date = if next.plan.date < section.today { section.today } else { next.plan.date }
    while has_clash_of_dates(section, redated(next, date), dated) {
      date = date.plus_days(1) else panic("the calendar is long enough")
    }

    dated.push(redated(next, date))
    remaining.retain(line => line.id != next.id)
  }

  dated
}

fn at_proposed_dates(section: Section) -> List<Line> {
  of(section).turns.filter_map(turn => redated(turn.line, try turn.date()))
}

test "the timetable is what trying each day in turn gives" (drawn: [Drawn; 7]) {
  section = street_of(drawn)
  expect at_proposed_dates(section) == by_the_model(section)
  expect of(section).stuck.map(it => it.id).sorted()
    == dig_order.of(section).stuck.map(it => it.id).sorted()
}

test "the dates can be taken in any order, and then don't clash" (
  drawn: [Drawn; 7],
  order: [u8; 7],
) {
  var section = street_of(drawn)
  proposals = at_proposed_dates(section)
  for at in List.filled_by(proposals.size, at => at).sorted_by(at => order[at]) {
    section = section.with_line(proposals[at])
    expect at_proposed_dates(section) == proposals
  }

  expect not proposals.any(line => has_clash_of_dates(section, line, proposals))
}
