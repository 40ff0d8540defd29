// Finding what's wrong between the lines of a street.
import ./line { Line }
import ./section { Section }

pub type Problem =
  | too_close
  | uncovers  // The trench of `line` passes through `other`, and isn't dug first.
  | no_order  // Each one's trench passes through the other, so no change of date can help.

pub data Clash { problem: Problem, line: Line, other: Line }

pub fn Clash.id(self) -> Text { "{@problem.name} {@line.id} {@other.id}" }
pub fn Clash.has_line(self, id: Str) -> Bool { @line.id == id or @other.id == id }

pub fn Clash.concerns(self, engineer_id: Str) -> Bool {
  @line.engineer_id == engineer_id or @other.engineer_id == engineer_id
}

// Once both lines are laid, nobody can mend a clash.
pub fn Clash.is_open(self) -> Bool { not (@line.is_laid() and @other.is_laid()) }

pub fn find(section: Section) -> List<Clash> {
  var found = List<Clash>()
  for at, line in section.lines { found.extend(against(section, line, section.lines[..at])) }
  found
}

// The clashes that `line` has with any of `others`. It needn't be one of the section's lines.
pub fn against(section: Section, line: Line, others: [Line]) -> List<Clash> {
  var found = List<Clash>()
  for other in others { found.extend(between(section, other, line)) }
  found
}

fn between(section: Section, a: Line, b: Line) -> List<Clash> {
  var found = List<Clash>()
  if a.id == b.id { return found }
  if section.are_too_close(a, b) { found.push(Clash { problem: :too_close, line: a, other: b }) }

  are_planned = not a.is_laid() and not b.is_laid()
  if are_planned and section.digs_through(a, b) and section.digs_through(b, a) {
    found.push(Clash { problem: :no_order, line: a, other: b })
    return found
  }

  if section.uncovers(a, b) { found.push(Clash { problem: :uncovers, line: a, other: b }) }
  if section.uncovers(b, a) { found.push(Clash { problem: :uncovers, line: b, other: a }) }
  found
}
