// Finding what's wrong between the lines of a street.
import ./line { Line }
import ./section { Section }

pub type Problem =
  | too_close
  | uncovers  // The trench of `line` passes through `other`, and isn't dug first.
  | no_order  // Each one's trench passes through the other, so no change of date can help.

pub data Clash { problem: Problem, line: Line, other: Line }

pub fn Clash.id(self) -> Text { "{@problem.name} {@line.id} {@other.id}" }
pub fn Clash.has_line(self, id: Str) -> Bool { @line.id == id or @other.id == id }

fn Clash.concerns(self, engineer_id: Str) -> Bool {
  @line.engineer_id == engineer_id or @other.engineer_id == engineer_id
}

// Whether this line's trench does the harm.
pub fn Clash.is_digging_fault_of(self, id: Str) -> Bool {
  match @problem {
    :too_close => false
    :uncovers => @line.id == id
    :no_order => @has_line(id)
  }
}

pub fn Clash.puts_at_risk(self, id: Str) -> Bool {
  if @problem is :uncovers { @other.id == id } else { @has_line(id) }
}

// Once both lines are laid, nobody can mend a clash.
pub fn Clash.is_open(self) -> Bool { not (@line.is_laid() and @other.is_laid()) }

// Whether what the clash says is so.
spec fn Clash.is_real(self, section: Section) -> Bool {
  match @problem {
    :too_close => @line.id != @other.id and section.are_too_close(@line, @other)
    :uncovers => section.uncovers(@line, @other)
    :no_order => section.digs_through(@line, @other) and section.digs_through(@other, @line)
  }
}

spec fn has_pair(found: [Clash], problem: Problem, a: Line, b: Line) -> Bool {
  found.has(Clash { problem, line: a, other: b }) or found.has(Clash { problem, line: b, other: a })
}

// Whether `found` has all that `a` does wrong by `b`.
pub spec fn reports(found: [Clash], section: Section, a: Line, b: Line) -> Bool {
  has_gap = if a.id != b.id and section.are_too_close(a, b) { has_pair(found, :too_close, a, b) }
  has_order = if section.uncovers(a, b) {
    found.has(Clash { problem: :uncovers, line: a, other: b }) or has_pair(found, :no_order, a, b)
  }

  has_gap and has_order
}

pub fn find(section: Section) -> List<Clash> {
  claim every a in section.lines {
    every b in section.lines { reports(result, section, a, b) }
  }

  claim every clash in result { clash.is_real(section) }

  var found = List<Clash>()
  for at, line in section.lines { found.extend(against(section, line, section.lines[..at])) }
  found
}

// A clash goes to both engineers, whichever of them is at fault.
pub fn of_engineer(section: Section, engineer_id: Str) -> List<Clash> {
  claim every a in section.lines {
    every b in section.lines {
      if a.engineer_id == engineer_id or b.engineer_id == engineer_id {
        reports(result, section, a, b)
      }
    }
  }

  find(section).filter(clash => clash.concerns(engineer_id))
}

// The clashes that `line` has with any of `others`. It needn't be one of the section's lines.
pub fn against(section: Section, line: Line, others: [Line]) -> List<Clash> {
  claim every other in others {
    reports(result, section, line, other) and reports(result, section, other, line)
  }

  claim every clash in result { clash.is_real(section) }

  var found = List<Clash>()
  for other in others { found.extend(between(section, other, line)) }
  found
}

fn between(section: Section, a: Line, b: Line) -> List<Clash> {
  claim reports(result, section, a, b) and reports(result, section, b, a)
  claim every clash in result { clash.is_real(section) }

  var found = List<Clash>()
  if a.id == b.id { return found }
  if section.are_too_close(a, b) { found.push(Clash { problem: :too_close, line: a, other: b }) }

  are_planned = not a.is_laid() and not b.is_laid()
  if are_planned and section.digs_through(a, b) and section.digs_through(b, a) {
    found.push(Clash { problem: :no_order, line: a, other: b })
    return found
  }

  if section.uncovers(a, b) { found.push(Clash { problem: :uncovers, line: a, other: b }) }
  if section.uncovers(b, a) { found.push(Clash { problem: :uncovers, line: b, other: a }) }
  found
}
