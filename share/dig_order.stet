// Who has to dig first.
import ./clashes
import ./line { Line }
import ./section { Section }

// Each of the `stuck` lines is in the trench of another that's stuck, so none of them can go first.
pub data DigOrder { in_turn: List<Line>, stuck: List<Line> }

// Orders the lines that aren't laid yet. It follows their first days as far as the trenches allow.
pub fn of(section: Section) -> DigOrder {
  claim every later in 0..result.in_turn.size {
    every earlier in 0..later {
      not section.digs_through(result.in_turn[later], result.in_turn[earlier])
    }
  }

  claim follows_dates(section, result.in_turn)
  claim every line in result.in_turn { not has_to_wait(section, line, result.stuck) }
  claim every line in result.stuck { has_to_wait(section, line, result.stuck) }
  claim is_permutation(result.in_turn + result.stuck, section.lines.filter(it => not it.is_laid()))

  var in_turn = List<Line>(), waiting = section.planned_lines()
  waiting.sort_by(line => line.plan.first_day())
  while waiting.find_where(line => not has_to_wait(section, line, waiting)) is some(next) {
    invariant is_by_first_day(waiting) and follows_dates(section, in_turn)
    invariant were_held_up(section, in_turn, waiting)

    proof take_turn(section, in_turn, waiting, next)
    in_turn.push(waiting.remove(next))
  }

  DigOrder { in_turn, stuck: waiting }
}

// Those of `diggers` whose trenches pass through the line, and so have to be dug before it's laid.
pub fn waits_for(section: Section, line: Line, diggers: [Line]) -> List<Line> {
  claim result.is_empty() != has_to_wait(section, line, diggers)

  diggers.filter(digger => section.digs_through(digger, line))
}

pub fn has_to_wait(section: Section, line: Line, diggers: [Line]) -> Bool {
  diggers.any(digger => section.digs_through(digger, line))
}

spec fn is_by_first_day(lines: [Line]) -> Bool {
  every later in 0..lines.size {
    every earlier in 0..later {
      lines[earlier].plan.first_day() <= lines[later].plan.first_day()
    }
  }
}

// A line only goes behind one that starts later if it's still waiting for a trench at that turn.
spec fn follows_dates(section: Section, in_turn: [Line]) -> Bool {
  every later in 0..in_turn.size {
    every earlier in 0..later {
      if in_turn[later].plan.first_day() < in_turn[earlier].plan.first_day() {
        any turn in earlier..later { section.digs_through(in_turn[turn], in_turn[later]) }
      }
    }
  }
}

// The same, for the lines that have no turn yet.
spec fn were_held_up(section: Section, in_turn: [Line], waiting: [Line]) -> Bool {
  every line in waiting {
    every earlier in 0..in_turn.size {
      if line.plan.first_day() < in_turn[earlier].plan.first_day() {
        has_to_wait(section, line, waiting)
          or any turn in earlier..in_turn.size { section.digs_through(in_turn[turn], line) }
      }
    }
  }
}

proof fn take_turn(section: Section, in_turn: [Line], waiting: [Line], next: Int) {
  require 0 <= next < waiting.size and not has_to_wait(section, waiting[next], waiting)
  require every at in 0..next { has_to_wait(section, waiting[at], waiting) }
  require is_by_first_day(waiting) and follows_dates(section, in_turn)
  require were_held_up(section, in_turn, waiting)

  spec (longer, rest) = (in_turn + [waiting[next]], waiting[..next] + waiting[next + 1..])
  claim is_by_first_day(rest)
  claim follows_dates(section, longer)
  claim were_held_up(section, longer, rest)
}

// ## The order agrees with the clashes

// Engineers who are told that nothing clashes can all dig on the days that they've planned.
pub proof fn no_clash_keeps_the_dates(section: Section) {
  require every clash in clashes.find(section) { not clash.is_open() }
  claim of(section).stuck.is_empty() and is_by_first_day(of(section).in_turn)

  DigOrder { in_turn, stuck } = of(section)
  no_clash_puts_diggers_first(section, in_turn)
  no_clash_puts_diggers_first(section, stuck)

  // The stuck line that starts first would be waiting for one that starts sooner still.
  if stuck.min_by(line => line.plan.first_day()) is some(first) {
    prove has_to_wait(section, first, stuck)
  }

  prove every later in 0..in_turn.size {
    every earlier in 0..later {
      in_turn[earlier].plan.first_day() <= in_turn[later].plan.first_day()
    }
  } by {
    keep_their_dates(section, in_turn, earlier, later)
  }
}

spec fn diggers_start_first(section: Section, lines: [Line]) -> Bool {
  every digger in lines {
    every other in lines {
      if section.digs_through(digger, other) { digger.plan.first_day() < other.plan.first_day() }
    }
  }
}

proof fn no_clash_puts_diggers_first(section: Section, plans: [Line]) {
  require every clash in clashes.find(section) { not clash.is_open() }
  require every line in plans { section.lines.has(line) and line.laid is none }
  claim diggers_start_first(section, plans)
}

proof fn keep_their_dates(section: Section, in_turn: [Line], earlier: Int, later: Int) {
  require follows_dates(section, in_turn) and diggers_start_first(section, in_turn)
  require 0 <= earlier <= later < in_turn.size
  claim in_turn[earlier].plan.first_day() <= in_turn[later].plan.first_day()
  decreases later

  prove every turn in earlier..later {
    in_turn[earlier].plan.first_day() <= in_turn[turn].plan.first_day()
  } by {
    keep_their_dates(section, in_turn, earlier, turn)
  }
}

// Engineers who are told that no order works aren't given a turn either.
pub proof fn no_order_gets_no_turn(section: Section, clash: clashes.Clash) {
  require clashes.find(section).has(clash) and clash.problem is :no_order
  claim of(section).stuck.has(clash.line) and of(section).stuck.has(clash.other)

  DigOrder { in_turn, stuck } = of(section)
  prove clashes.have_no_order(section, clash.line, clash.other) and clash.is_among(section.lines)
  prove (in_turn + stuck).has(clash.line) and (in_turn + stuck).has(clash.other)
}
