// Dates that would let a street's planned lines be laid with no clash of dates.
import time { Date, DayNumber }
import ./clashes { have_distinct_ids }
import ./days { Days }
import ./dig_order { has_to_wait }
import ./line { Line }
import ./section { Section }

// `line` is as it's saved, and `last_day` is the number of the laying date that's proposed for it.
pub data Turn { line: Line, last_day: Int }

pub fn Turn.days(self) -> Days {
  Days { first: @last_day - @line.plan.work_days + 1, last: @last_day }
}

// This is none if the calendar ends first.
pub fn Turn.date(self) -> Date? {
  claim every date: Date { (result == date) == (date.day_number() == @last_day) }

  Date.from_day_number(try DayNumber.of(@last_day))
}

// The `stuck` lines are those that are stuck in the digging order.
pub data Timetable { turns: List<Turn>, stuck: List<Line> }

pub fn Timetable.finish(self) -> Date? { @turns.filter_map(turn => turn.date()).max() }

// ## What a timetable has to say

pub spec fn has_turn(turns: [Turn], id: Text) -> Bool {
  any turn in turns { turn.line.id == id }
}

pub spec fn remains(section: Section, line: Line, turns: [Turn]) -> Bool {
  section.lines.has(line) and line.laid is none and not has_turn(turns, line.id)
}

// Whether it remains, and no remaining line's trench passes through it.
pub spec fn is_ready(section: Section, line: Line, turns: [Turn]) -> Bool {
  remains(section, line, turns) and every digger in section.lines {
    if section.digs_through(digger, line) { not remains(section, digger, turns) }
  }
}

// The deeper floor goes first, and of equals the one further left.
pub spec fn outranks(section: Section, a: Line, b: Line) -> Bool {
  (mine, theirs) = (section.trench(a.plan).floor, section.trench(b.plan).floor)
  mine > theirs or (mine == theirs and a.plan.position < b.plan.position)
}

pub spec fn is_next(section: Section, line: Line, before: [Turn]) -> Bool {
  is_ready(section, line, before) and every other in section.lines {
    if outranks(section, other, line) { not is_ready(section, other, before) }
  }
}

// Whether the line would have a clash of dates with an earlier one, if it were laid on this day.
pub spec fn is_blocked(section: Section, line: Line, day: Int, earlier: Turn) -> Bool {
  has_begun = day - earlier.last_day < line.plan.work_days
  is_done_first = earlier.last_day - day >= earlier.line.plan.work_days
  if section.digs_through(earlier.line, line) { return has_begun }
  has_begun and not is_done_first and section.are_trenches_too_near(earlier.line, line)
}

pub spec fn is_taken(section: Section, line: Line, day: Int, before: [Turn]) -> Bool {
  any earlier in before { is_blocked(section, line, day, earlier) }
}

pub spec fn is_earliest(section: Section, turn: Turn, before: [Turn]) -> Bool {
  least = max(turn.line.plan.date.day_number(), section.today.day_number())
  turn.last_day >= least
    and not is_taken(section, turn.line, turn.last_day, before)
    and every day in least..turn.last_day { is_taken(section, turn.line, day, before) }
}

pub spec fn is_right(section: Section, turn: Turn, before: [Turn]) -> Bool {
  opaque
  is_next(section, turn.line, before) and is_earliest(section, turn, before)
}

pub spec fn are_right(section: Section, turns: [Turn]) -> Bool {
  every at in 0..turns.size { is_right(section, turns[at], turns[..at]) }
}

spec fn are_the_rest(section: Section, waiting: [Line], turns: [Turn]) -> Bool {
  have_distinct_ids(waiting)
    and (every line in waiting { remains(section, line, turns) })
    and every line in section.lines {
      if remains(section, line, turns) { waiting.has(line) }
    }
}

spec fn is_by_rank(section: Section, lines: [Line]) -> Bool {
  every later in 0..lines.size {
    every earlier in 0..later { not outranks(section, lines[later], lines[earlier]) }
  }
}

// Each turn is as the rule says, and the lines that are left are each in another one's trench.
pub spec fn Timetable.is_for(self, section: Section) -> Bool {
  have_distinct_ids(section.lines)
    and are_right(section, @turns)
    and are_the_rest(section, @stuck, @turns)
    and every line in @stuck { has_to_wait(section, line, @stuck) }
}

// ## Working it out

pub fn of(section: Section) -> Timetable {
  claim if have_distinct_ids(section.lines) { result.is_for(section) }

  var turns = List<Turn>(), waiting = section.planned_lines()
  waiting.sort_by(line => (-section.trench(line.plan).floor, line.plan.position.units))
  while waiting.find_where(line => not has_to_wait(section, line, waiting)) is some(next) {
    invariant is_by_rank(section, waiting) and every line in waiting { line.laid is none }
    invariant if have_distinct_ids(section.lines) {
      are_right(section, turns) and are_the_rest(section, waiting, turns)
    }

    turn = earliest_turn(section, waiting[next], turns)
    proof take_turn(section, turns, waiting, next, turn)
    _ = waiting.remove(next)
    turns.push(turn)
  }

  Timetable { turns, stuck: waiting }
}

proof fn take_turn(section: Section, turns: [Turn], waiting: [Line], next: Int, turn: Turn) {
  require 0 <= next < waiting.size and not has_to_wait(section, waiting[next], waiting)
  require every at in 0..next { has_to_wait(section, waiting[at], waiting) }
  require turn.line == waiting[next] and is_earliest(section, turn, turns)
  require is_by_rank(section, waiting)

  spec (longer, rest) = (turns + [turn], waiting[..next] + waiting[next + 1..])
  claim is_by_rank(section, rest)
  claim if are_right(section, turns) and are_the_rest(section, waiting, turns) {
    are_right(section, longer) and are_the_rest(section, rest, longer)
  }

  if are_right(section, turns) and are_the_rest(section, waiting, turns) {
    prove is_next(section, turn.line, turns)
    prove is_right(section, turn, turns)
    prove every at in 0..=turns.size { (turns + [turn])[..at] == turns[..at] }
  }
}

fn earliest_turn(section: Section, line: Line, before: [Turn]) -> Turn {
  proved require line.laid is none
  claim result.line == line and is_earliest(section, result, before)

  spec least = max(line.plan.date.day_number(), section.today.day_number())
  var turn = Turn { line, last_day: line.day(section.today).day_number() }

  // An earlier turn that holds this one up does so until all of this line's days come after its
  // own.
  while before.first_where(earlier => holds_up(section, earlier, turn)) is some(earlier) {
    invariant turn.line == line and turn.last_day >= least
    invariant every day in least..turn.last_day { is_taken(section, line, day, before) }

    turn.last_day = earlier.last_day + line.plan.work_days
  }

  turn
}

// A later line's trench never passes through an earlier line, so that needs no test.
fn holds_up(section: Section, earlier: Turn, turn: Turn) -> Bool {
  claim result == is_blocked(section, turn.line, turn.last_day, earlier)

  if earlier.last_day < turn.days().first { return false }
  are_at_once = not earlier.days().shared_with(turn.days()).is_empty()
  section.digs_through(earlier.line, turn.line)
    or (are_at_once and section.are_trenches_too_near(earlier.line, turn.line))
}

// The lines that a planned one clashes with whatever its date: those that are too close, and laid
// ones in its trench.
pub fn still_clashing(section: Section, line: Line) -> List<Line> {
  claim every other in section.lines {
    is_too_close = other.id != line.id and section.are_too_close(line, other)
    is_struck = other.laid is not none and section.digs_through(line, other)
    result.has(other) == (is_too_close or is_struck)
  }

  section.lines.filter(other => {
    (other.id != line.id and section.are_too_close(line, other))
      or (other.is_laid() and section.digs_through(line, other))
  })
}
