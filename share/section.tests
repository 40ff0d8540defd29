import ./line { Laying }
import ./services { Service }
import ./standards { placeholders }

pub fn february(day: Int) -> Date { Date.of(2027, 2, day) else panic("that isn't in February") }
pub fn march(day: Int) -> Date { Date.of(2027, 3, day) else panic("that isn't in March") }

// A street of 12 m in gravel, where walls lean 0.5 m for each meter, on 10 March.
pub fn section_of(lines: List<Line>) -> Section {
  street = Street { name: "Nile Street", width: 12, sidewalk: 2, ground: :gravel }
  Section { id: "nile", street, standards: placeholders, today: march(10), lines }
}

// A planned line of 200 mm, whose id is its service's name.
pub fn planned(service: Service, position: Meters, depth: Meters, day: Int) -> Line {
  plan = Plan { name: "Main", position, depth, size: 200, walls: :sloped, date: march(day) }
  Line {
    id: service.name,
    service,
    number: 1,
    engineer_id: service.name,
    engineer: "",
    plan,
    laid: none,
  }
}

pub fn lasting(work_days: Int, line: Line) -> Line {
  Line { ..line, plan: Plan { ..line.plan, work_days } }
}

pub fn laid(line: Line, recorded_after: Duration = 0s) -> Line {
  day = line.plan.date
  Line { ..line, laid: Laying { day, recorded_at: day.start_of_day() + recorded_after } }
}

test "a trench widens with its depth and its ground, unless it's shored" {
  var section = section_of([])
  plan = planned(:sewer, 6, 2.7, 15).plan
  expect section.trench_size(plan) == TrenchSize { top: 3.7, floor: 0.7, depth: 3, overrun: 0 }
  section.street.ground = :rock
  expect section.trench_size(plan).top == 1.3
  section.street.ground = :sand
  expect section.trench_size(plan).top == 6.7
  expect section.trench_size(Plan { ..plan, walls: :shored }).top == 0.7
}

test "a trench is rounded up, and a gap is rounded down" {
  var duct = planned(:telephone, 6, 0.6, 15)
  duct.plan.size = 111
  expect section_of([]).trench_size(duct.plan)
    == TrenchSize { top: 1.43, floor: 0.62, depth: 0.82, overrun: 0 }

  // Their centers are 1.2806 m apart, and then 1.4866 m.
  expect actual_gap(planned(:water, 5, 1, 15), planned(:sewer, 6, 1.8, 15)) == 1.08
  expect actual_gap(planned(:water, 5, 1, 15), planned(:sewer, 6, 2.1, 15)) == 1.28
}

test "a trench can run past either boundary" {
  expect section_of([]).trench_size(planned(:sewer, each(1, 11), 2.7, 15).plan).overrun == 0.85
}

test "a line fits in a street as long as all of it is inside" {
  positions: [Meters] = [0.09, 0.1, 11.9, 11.91]
  fits =
    positions.map(position => planned(:water, position, 1, 15).plan.fits_in(section_of([]).street))
  expect fits == [false, true, true, false]
}

test "a line that's being moved takes the place of its saved self" {
  (water, sewer, moved) =
    (planned(:water, 3, 1, 15), planned(:sewer, 6, 3, 15), planned(:water, 4, 1, 15))
  expect section_of([water, sewer]).with_line(moved).lines == [sewer, moved]
}

test "a laid line goes by the day that it was laid, and not the day that it was due" {
  early = Line { ..laid(planned(:water, 3, 1, 5)), plan: planned(:water, 3, 1, 15).plan }
  expect early.day(march(10)) == march(5)
}
