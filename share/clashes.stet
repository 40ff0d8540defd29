// Finding what's wrong between the lines of a street.
import ./line { Line }
import ./section { Section }

pub type Problem =
  | too_close
  | uncovers  // The trench of `line` passes through `other`, and isn't dug first.
  | in_doubt  // It passes through, and its engineer says that it was first, but recorded it second.
  | no_order  // Each one's trench passes through the other, so no change of date can help.
  | open_together  // The two trenches are open on one day, with too little ground between them.

pub data Clash { problem: Problem, line: Line, other: Line }

pub fn Clash.id(self) -> Text { "{@problem.name} {@line.id} {@other.id}" }
pub fn Clash.has_line(self, id: Str) -> Bool { @line.id == id or @other.id == id }

fn Clash.concerns(self, engineer_id: Str) -> Bool {
  @line.engineer_id == engineer_id or @other.engineer_id == engineer_id
}

// Whether this line's trench passes through the other out of turn.
pub fn Clash.is_digging_fault_of(self, id: Str) -> Bool {
  match @problem {
    :too_close | :open_together => false
    :uncovers | :in_doubt => @line.id == id
    :no_order => @has_line(id)
  }
}

pub fn Clash.puts_at_risk(self, id: Str) -> Bool {
  if @problem is :uncovers | :in_doubt { @other.id == id } else { @has_line(id) }
}

// Once both lines are laid, all that's left to settle is a day that's in doubt.
pub fn Clash.is_open(self) -> Bool {
  claim result == (@line.laid is none or @other.laid is none or @problem is :in_doubt)

  @problem is :in_doubt or not (@line.is_laid() and @other.is_laid())
}

pub fn open_count(found: [Clash]) -> Int { found.count(clash => clash.is_open()) }

// ## What a list of clashes has to say

// Only two plans can be left with no order. Once either is laid, the other's trench uncovers it.
pub spec fn have_no_order(section: Section, a: Line, b: Line) -> Bool {
  a.laid is none and b.laid is none and section.digs_through(a, b) and section.digs_through(b, a)
}

// Whether what the clash says is so.
pub spec fn Clash.is_real(self, section: Section) -> Bool {
  match @problem {
    :too_close => @line.id != @other.id and section.are_too_close(@line, @other)
    :uncovers => section.uncovers(@line, @other) and not have_no_order(section, @line, @other)
    :in_doubt => section.is_in_doubt(@line, @other)
    :no_order => have_no_order(section, @line, @other)
    :open_together => section.are_open_together(@line, @other)
  }
}

pub spec fn Clash.is_among(self, lines: [Line]) -> Bool { lines.has(@line) and lines.has(@other) }

spec fn Clash.is_between(self, a: Line, b: Line) -> Bool {
  (@line == a and @other == b) or (@line == b and @other == a)
}

spec fn has_pair(found: [Clash], problem: Problem, a: Line, b: Line) -> Bool {
  found.has(Clash { problem, line: a, other: b }) or found.has(Clash { problem, line: b, other: a })
}

// Whether `found` has all that `a` does wrong by `b`.
pub spec fn reports(found: [Clash], section: Section, a: Line, b: Line) -> Bool {
  has_gap = if a.id != b.id and section.are_too_close(a, b) { has_pair(found, :too_close, a, b) }
  has_order = if have_no_order(section, a, b) {
    has_pair(found, :no_order, a, b)
  } else if section.uncovers(a, b) {
    found.has(Clash { problem: :uncovers, line: a, other: b })
  } else if section.is_in_doubt(a, b) {
    found.has(Clash { problem: :in_doubt, line: a, other: b })
  }

  has_ground = if section.are_open_together(a, b) { has_pair(found, :open_together, a, b) }
  has_gap and has_order and has_ground
}

// Only a clash that blames one trench says something else when its two lines change places.
spec fn Clash.repeats(self, earlier: Clash) -> Bool {
  is_same_way = @line.id == earlier.line.id and @other.id == earlier.other.id
  is_turned = @line.id == earlier.other.id and @other.id == earlier.line.id
  is_mutual = @problem is :too_close | :no_order | :open_together
  @problem == earlier.problem and (is_same_way or (is_turned and is_mutual))
}

pub spec fn has_no_repeats(found: [Clash]) -> Bool {
  every later in 0..found.size {
    every earlier in 0..later { not found[later].repeats(found[earlier]) }
  }
}

pub spec fn have_distinct_ids(lines: [Line]) -> Bool {
  every later in 0..lines.size {
    every earlier in 0..later { lines[later].id != lines[earlier].id }
  }
}

// ## Finding them

pub fn find(section: Section) -> List<Clash> {
  claim every a in section.lines {
    every b in section.lines { reports(result, section, a, b) }
  }

  claim every clash in result { clash.is_real(section) and clash.is_among(section.lines) }
  claim if have_distinct_ids(section.lines) { has_no_repeats(result) }

  var found = List<Clash>()
  for at, line in section.lines {
    invariant every a in section.lines[..at] {
      every b in section.lines[..at] { reports(found, section, a, b) }
    }

    found.extend(against(section, line, section.lines[..at]))
  }

  found
}

// A clash goes to both engineers, whichever of them is at fault.
pub fn of_engineer(section: Section, engineer_id: Str) -> List<Clash> {
  claim every a in section.lines {
    every b in section.lines {
      if a.engineer_id == engineer_id or b.engineer_id == engineer_id {
        reports(result, section, a, b)
      }
    }
  }

  claim every clash in result { clash.is_real(section) and clash.is_among(section.lines) }
  claim every clash in result {
    clash.line.engineer_id == engineer_id or clash.other.engineer_id == engineer_id
  }

  claim if have_distinct_ids(section.lines) { has_no_repeats(result) }

  find(section).filter(clash => clash.concerns(engineer_id))
}

// The clashes that `line` has with any of `others`. It needn't be one of the section's lines.
pub fn against(section: Section, line: Line, others: [Line]) -> List<Clash> {
  claim every other in others {
    reports(result, section, line, other) and reports(result, section, other, line)
  }

  claim every clash in result {
    clash.is_real(section) and any other in others { clash.is_between(other, line) }
  }

  claim if have_distinct_ids(others) { has_no_repeats(result) }

  var found = List<Clash>()
  for other in others { found.extend(between(section, other, line)) }
  found
}

fn between(section: Section, a: Line, b: Line) -> List<Clash> {
  claim reports(result, section, a, b) and reports(result, section, b, a)
  claim every clash in result { clash.is_real(section) and clash.is_between(a, b) }
  claim has_no_repeats(result)

  var found = List<Clash>()
  if a.id == b.id { return found }
  if section.are_too_close(a, b) { found.push(Clash { problem: :too_close, line: a, other: b }) }

  are_planned = not a.is_laid() and not b.is_laid()
  if are_planned and section.digs_through(a, b) and section.digs_through(b, a) {
    found.push(Clash { problem: :no_order, line: a, other: b })
    return found
  }

  if section.are_open_together(a, b) {
    found.push(Clash { problem: :open_together, line: a, other: b })
  }

  if section.uncovers(a, b) { found.push(Clash { problem: :uncovers, line: a, other: b }) }
  if section.uncovers(b, a) { found.push(Clash { problem: :uncovers, line: b, other: a }) }
  if section.is_in_doubt(a, b) { found.push(Clash { problem: :in_doubt, line: a, other: b }) }
  if section.is_in_doubt(b, a) { found.push(Clash { problem: :in_doubt, line: b, other: a }) }
  found
}

// ## The harm that must never happen

// Nobody is told to settle an order with a line that's already in the ground, or that the matter is
// closed. Both engineers have an open clash, which says whose trench would uncover what.
pub proof fn both_are_warned_of_a_strike(section: Section, digger: Line, laid: Line) {
  require section.lines.has(digger) and section.lines.has(laid)
  require digger.laid is none and laid.laid is not none and section.digs_through(digger, laid)

  spec warning = Clash { problem: :uncovers, line: digger, other: laid }
  claim warning.is_open()
  claim of_engineer(section, digger.engineer_id).has(warning)
  claim of_engineer(section, laid.engineer_id).has(warning)
}

// Recording the trench's line as laid doesn't end that warning, whichever day its engineer gives.
// Only the chief can.
pub proof fn no_day_hides_a_strike(section: Section, digger: Line, laid: Line) {
  require section.lines.has(digger) and section.lines.has(laid)
  require digger.laid is some(later)
    and laid.laid is some(earlier)
    and earlier.recorded_at < later.recorded_at
    and not later.is_vouched_for
  require section.digs_through(digger, laid)

  claim every id in [digger.engineer_id, laid.engineer_id] {
    any clash in of_engineer(section, id) {
      clash.line == digger and clash.other == laid and clash.is_digging_fault_of(digger.id)
    }
  }
}

// Each engineer has an open clash of some kind, if their plans have a clash of dates.
pub proof fn both_are_told(section: Section, a: Line, b: Line, engineer_id: Text) {
  require section.lines.has(a) and section.lines.has(b) and a.laid is none and b.laid is none
  require engineer_id == a.engineer_id or engineer_id == b.engineer_id
  require section.are_open_together(a, b) or section.uncovers(a, b) or section.uncovers(b, a)
  claim any clash in of_engineer(section, engineer_id) {
    clash.is_open() and clash.has_line(a.id) and clash.has_line(b.id)
  }

  spec found = of_engineer(section, engineer_id)
  prove reports(found, section, a, b) and reports(found, section, b, a)
}

// The drawing marks both of two lines that are too close, and not just the one that's named first.
pub proof fn both_are_marked(section: Section, a: Line, b: Line) {
  require section.lines.has(a) and section.lines.has(b)
  require a.id != b.id and section.are_too_close(a, b)
  claim any clash in find(section) { clash.puts_at_risk(a.id) and clash.puts_at_risk(b.id) }
}
