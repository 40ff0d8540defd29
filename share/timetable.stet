// Dates that would let a street's planned lines be laid with no clash of dates.
import time { Date, DayNumber }
import ./days { Days }
import ./dig_order { has_to_wait }
import ./line { Line }
import ./section { Section }

// `line` is as it's saved, and `last_day` is the number of the laying date that's proposed for it.
pub data Turn { line: Line, last_day: Int }

pub fn Turn.days(self) -> Days {
  Days { first: @last_day - @line.plan.work_days + 1, last: @last_day }
}

// This is none if the calendar ends first.
pub fn Turn.date(self) -> Date? { Date.from_day_number(try DayNumber.of(@last_day)) }

// The `stuck` lines are those that are stuck in the digging order.
pub data Timetable { turns: List<Turn>, stuck: List<Line> }

pub fn Timetable.finish(self) -> Date? { @turns.filter_map(turn => turn.date()).max() }

pub fn of(section: Section) -> Timetable {
  var turns = List<Turn>(), waiting = section.lines.filter(it => not it.is_laid())
  waiting.sort_by(line => (-section.trench(line.plan).floor, line.plan.position.units))
  while waiting.find_where(line => not has_to_wait(section, line, waiting)) is some(next) {
    line = waiting.remove(next)
    turns.push(earliest_turn(section, line, turns))
  }

  Timetable { turns, stuck: waiting }
}

fn earliest_turn(section: Section, line: Line, before: [Turn]) -> Turn {
  var turn = Turn { line, last_day: line.day(section.today).day_number() }

  // Whatever is in the way stays so until all of this line's days come after its own.
  while before.first_where(earlier => is_in_the_way(section, earlier, turn)) is some(earlier) {
    turn.last_day = earlier.last_day + line.plan.work_days
  }

  turn
}

// A later line's trench never passes through an earlier line, so that needs no test.
fn is_in_the_way(section: Section, earlier: Turn, turn: Turn) -> Bool {
  if earlier.last_day < turn.days().first { return false }
  are_at_once = not earlier.days().shared_with(turn.days()).is_empty()
  section.digs_through(earlier.line, turn.line)
    or (are_at_once and section.are_trenches_too_near(earlier.line, turn.line))
}

// The lines that a planned one clashes with whatever its date: those that are too close, and laid
// ones in its trench.
pub fn still_clashing(section: Section, line: Line) -> List<Line> {
  section.lines.filter(other => {
    (other.id != line.id and section.are_too_close(line, other))
      or (other.is_laid() and section.digs_through(line, other))
  })
}
