// Proves that a timetable's dates can be taken safely. `timetable.of` proves that what it returns
// `is_for` its section, and these go on from there. Nothing here runs.
import time { Date }
import ./clashes { have_distinct_ids }
import ./dig_order
import ./line { Line, Plan }
import ./section { Section }
import ./timetable {
  Timetable, Turn, are_right, has_turn, is_blocked, is_earliest, is_next, is_ready, is_right,
  is_taken, of, outranks, remains,
}

// ## The dates clear the clashes

// The line once its engineer has taken the date.
spec fn due_on(line: Line, date: Date) -> Line { Line { ..line, plan: Plan { ..line.plan, date } } }

// Engineers who have taken their dates don't clash over dates with each other.
pub proof fn taken_dates_dont_clash(
  section: Section,
  table: Timetable,
  one: Turn,
  other: Turn,
  a: Date,
  b: Date,
) {
  require table.is_for(section) and table.turns.has(one) and table.turns.has(other)
  require one.date() == a and other.date() == b
  claim not have_clash_of_dates(section, due_on(one.line, a), due_on(other.line, b))

  turns = table.turns
  (i, j) = (turns.find(one) else never, turns.find(other) else never)
  if i < j { keeps_clear(section, turns, i, j, a, b) }
  if j < i { keeps_clear(section, turns, j, i, b, a) }
}

spec fn have_clash_of_dates(section: Section, a: Line, b: Line) -> Bool {
  section.uncovers(a, b) or section.uncovers(b, a) or section.are_open_together(a, b)
}

proof fn keeps_clear(section: Section, turns: [Turn], earlier: Int, later: Int, a: Date, b: Date) {
  require are_right(section, turns) and 0 <= earlier < later < turns.size
  require a.day_number() == turns[earlier].last_day and b.day_number() == turns[later].last_day

  spec (first, second) = (due_on(turns[earlier].line, a), due_on(turns[later].line, b))
  claim not have_clash_of_dates(section, first, second)
  claim not have_clash_of_dates(section, second, first)

  // The later line still remained at the earlier one's turn, so its trench misses that one.
  prove remains(section, turns[later].line, turns[..earlier])
  prove not section.digs_through(turns[later].line, turns[earlier].line)
  prove not is_blocked(section, turns[later].line, turns[later].last_day, turns[earlier])
}

// Nobody is put off for nothing: a day that's passed over has a real clash of dates.
pub proof fn blocked_days_clash(
  section: Section,
  line: Line,
  date: Date,
  earlier: Turn,
  due: Date,
) {
  require line.laid is none and earlier.line.laid is none and line.id != earlier.line.id
  require date >= section.today and due >= section.today and due.day_number() == earlier.last_day
  require is_blocked(section, line, date.day_number(), earlier)
  claim have_clash_of_dates(section, due_on(earlier.line, due), due_on(line, date))
}

// ## Taking a date

// Taking one date changes no proposed date, and so the rest can be taken in any order. `after` may
// have its lines in any order too.
pub proof fn taking_a_date_moves_no_other(
  section: Section,
  after: Section,
  first: Timetable,
  second: Timetable,
  turn: Turn,
  date: Date,
) {
  require first.is_for(section) and first.turns.has(turn) and turn.date() == date
  require is_after_taking(section, after, turn.line, date) and second.is_for(after)
  claim are_alike(first.turns, second.turns, turn.line, date)

  (was, now) = (first.turns, second.turns)
  nothing_is_ready(section, first)
  nothing_is_ready(after, second)

  stay_alike(section, after, was, now, turn.line, date, min(was.size, now.size))
  if was.size < now.size {
    prove is_right(after, now[was.size], now[..was.size])
    ready_alike(section, after, was, now[..was.size], turn.line, date)
  }

  if now.size < was.size {
    prove is_right(section, was[now.size], was[..now.size])
    ready_alike(section, after, was[..now.size], now, turn.line, date)
  }
}

// The edit that takes a date leaves such an `after`.
pub proof fn saving_is_taking(section: Section, line: Line, date: Date) {
  require have_distinct_ids(section.lines) and section.lines.has(line)

  spec after = section.with_line(Line { ..line, plan: Plan { ..line.plan, date } })
  claim is_after_taking(section, after, line, date) and have_distinct_ids(after.lines)
}

spec fn once_taken(line: Line, moved: Line, date: Date) -> Line {
  if line == moved { due_on(line, date) } else { line }
}

spec fn is_after_taking(section: Section, after: Section, moved: Line, date: Date) -> Bool {
  after.street == section.street
    and after.standards == section.standards
    and after.today == section.today
    and (every line in section.lines { after.lines.has(once_taken(line, moved, date)) })
    and every line in after.lines {
      any was in section.lines { line == once_taken(was, moved, date) }
    }
}

spec fn are_alike(was: [Turn], now: [Turn], moved: Line, date: Date) -> Bool {
  was.size == now.size and every at in 0..was.size {
    now[at].line == once_taken(was[at].line, moved, date) and now[at].last_day == was[at].last_day
  }
}

proof fn nothing_is_ready(section: Section, table: Timetable) {
  require table.is_for(section)
  claim every line in section.lines { not is_ready(section, line, table.turns) }
}

proof fn ready_alike(
  section: Section,
  after: Section,
  was: [Turn],
  now: [Turn],
  moved: Line,
  date: Date,
) {
  require is_after_taking(section, after, moved, date) and are_alike(was, now, moved, date)
  claim every line in section.lines {
    is_ready(section, line, was) == is_ready(after, once_taken(line, moved, date), now)
  }

  prove every id: Text { has_turn(was, id) == has_turn(now, id) }

  prove every a in section.lines {
    every b in section.lines {
      section.digs_through(a, b)
        == after.digs_through(once_taken(a, moved, date), once_taken(b, moved, date))
    }
  }
}

proof fn stay_alike(
  section: Section,
  after: Section,
  was: [Turn],
  now: [Turn],
  moved: Line,
  date: Date,
  count: Int,
) {
  require have_distinct_ids(after.lines) and is_after_taking(section, after, moved, date)
  require are_right(section, was) and are_right(after, now)
  require every turn in was {
    if turn.line == moved { turn.last_day == date.day_number() }
  }

  require 0 <= count <= min(was.size, now.size)
  claim are_alike(was[..count], now[..count], moved, date)
  decreases count

  if count == 0 { return }
  at = count - 1
  stay_alike(section, after, was, now, moved, date, at)
  same_line_is_next(section, after, was[..at], now[..at], moved, date, was[at].line, now[at].line)
  same_day_is_earliest(section, after, was[..at], now[..at], moved, date, was[at], now[at])
}

proof fn same_line_is_next(
  section: Section,
  after: Section,
  was: [Turn],
  now: [Turn],
  moved: Line,
  date: Date,
  a: Line,
  b: Line,
) {
  require have_distinct_ids(after.lines) and is_after_taking(section, after, moved, date)
  require are_alike(was, now, moved, date) and is_next(section, a, was) and is_next(after, b, now)
  claim b == once_taken(a, moved, date)

  ready_alike(section, after, was, now, moved, date)
  spec same = once_taken(a, moved, date)
  prove is_ready(after, same, now) and not outranks(after, same, b)
  prove not outranks(after, b, same)

  // Two lines with one floor and one position would be in each other's trenches.
  prove after.trench(same.plan).passes_through(b.plan.circle())
}

proof fn same_day_is_earliest(
  section: Section,
  after: Section,
  was: [Turn],
  now: [Turn],
  moved: Line,
  date: Date,
  a: Turn,
  b: Turn,
) {
  require after.street == section.street
    and after.standards == section.standards
    and after.today == section.today
  require are_alike(was, now, moved, date) and b.line == once_taken(a.line, moved, date)
  require is_earliest(section, a, was) and is_earliest(after, b, now)
  require if a.line == moved { a.last_day == date.day_number() }
  claim a.last_day == b.last_day

  day = min(a.last_day, b.last_day)
  prove every at in 0..was.size {
    is_blocked(section, a.line, day, was[at]) == is_blocked(after, b.line, day, now[at])
  }
}

// ## The lines that get no date

pub proof fn stuck_as_in_the_digging_order(section: Section, table: Timetable, line: Line) {
  require table.is_for(section)
  claim table.stuck.has(line) == dig_order.of(section).stuck.has(line)

  order = dig_order.of(section)
  never_get_turns(section, table.turns, order.stuck, table.turns.size)
  are_never_reached(section, order, table.stuck, order.in_turn.size)
}

// Each of `held` is in the trench of another of them.
proof fn never_get_turns(section: Section, turns: [Turn], held: [Line], count: Int) {
  require have_distinct_ids(section.lines)
    and are_right(section, turns)
    and 0 <= count <= turns.size
  require every line in held {
    section.lines.has(line) and line.laid is none and dig_order.has_to_wait(section, line, held)
  }

  claim every line in held { remains(section, line, turns[..count]) }
  decreases count

  if count == 0 { return }
  at = count - 1
  never_get_turns(section, turns, held, at)
  prove is_right(section, turns[at], turns[..at])
}

proof fn are_never_reached(section: Section, order: dig_order.DigOrder, held: [Line], count: Int) {
  require order == dig_order.of(section) and 0 <= count <= order.in_turn.size
  require every line in held {
    (order.in_turn.has(line) or order.stuck.has(line))
      and dig_order.has_to_wait(section, line, held)
  }

  claim every at in 0..count { not held.has(order.in_turn[at]) }
  decreases count

  if count > 0 { are_never_reached(section, order, held, count - 1) }
}
