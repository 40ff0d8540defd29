import ./section { laid, lasting, planned, section_of }
import ./timetable { Drawn, redated, street_of }

// The fixes for the first line.
fn offered(lines: List<Line>) -> List<Text> {
  find(section_of(lines), lines[0]).map(fix => match fix.change {
    :date => "{fix.plan.date}"
    :walls => "{fix.plan.walls.name}"
    :position => "{fix.plan.position}"
  })
}

// The sewer's sloped trench misses the duct once their centers are 1.612 m apart sideways.
const sewer = planned(:sewer, 6, 2.7, 20)
const duct = planned(:telephone, 7, 0.6, 15)

test "either engineer is offered the least that they'd have to change" {
  expect offered([sewer, duct]) == ["2027-03-14", "shored", "5.35"]
  expect offered([duct, sewer]) == ["2027-03-21", "7.65"]
  expect offered([sewer]).is_empty()
}

test "no date is offered if it would have to be in the past" {
  expect offered([sewer, each(laid(duct), planned(:telephone, 7, 0.6, 10))]) == ["shored", "5.35"]
}

test "a move never takes the trench out of the street" {
  near_the_edge: List<Line> = [planned(:sewer, 2, 2.7, 20), laid(planned(:telephone, 3, 0.6, 5))]
  expect offered(near_the_edge) == ["shored", "4.65"]
}

test "a date that's offered leaves room for both lines' days of work" {
  expect offered([lasting(2, sewer), lasting(3, duct)])[0] == "2027-03-12"
  expect offered([lasting(10, sewer), lasting(3, duct)]) == ["3.35"]
  expect offered([lasting(3, duct), lasting(10, sewer)])[0] == "2027-03-23"
}

test "a suggestion doesn't swap one clash for two trenches that are open together" {
  expect offered([sewer, planned(:telephone, 7, 0.6, 20)]) == ["2027-03-19", "3.35"]
  expect offered([lasting(5, planned(:power, 9.5, 1, 18)), lasting(10, sewer)])
    == ["2027-03-25", "shored", "9.85"]
}

fn days_moved(line: Line, date: time.Date) -> Int { time.days_between(line.plan.date, date).abs() }

// Tries each day on which work could begin. No drawn line is due as late as the last of them.
fn workable_dates(section: Section, line: Line) -> List<time.Date> {
  dates = List
    .filled_by(40, wait => wait + line.plan.work_days - 1)
    .filter_map(days => section.today.plus_days(days))
  dates.filter(date => clashes.against(section, redated(line, date), section.lines).is_empty())
}

test "the date that's offered is the nearest of those that work, if any does" (drawn: [Drawn; 4]) {
  section = street_of(drawn)
  for line in section.lines {
    if line.is_laid() or clashes.against(section, line, section.lines).is_empty() { continue }
    workable = workable_dates(section, line)
    suggested = find(section, line).first_where(fix => fix.change is :date)?.plan.date
    expect suggested.map(date => days_moved(line, date))
      == workable.map(date => days_moved(line, date)).min()
    if suggested is some(date) { expect workable.has(date) }
  }
}
