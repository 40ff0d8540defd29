// A street's cross-section on a given day, with all that's needed to check it. The server checks
// the saved lines, and the page checks a line that's still being moved, by the same functions.
import time { Date }
import ./days { Days }
import ./geometry { Trench }
import ./line { Line, Plan }
import ./measures { Meters, rounded_down, rounded_up, ticks }
import ./standards { Gap, Standards }
import ./street { Street }

pub data Section {
  key id: Text,
  street: Street,
  left_gain: Meters = 0,  // since the street was added
  standards: Standards,
  today: Date,
  lines: List<Line>,
}

pub fn Section.line(self, id: Str) -> Line? { @lines.first_where(it => it.id == id) }

pub fn Section.planned_lines(self) -> List<Line> { @lines.filter(it => not it.is_laid()) }

// The section as it would be if this line were saved.
pub fn Section.with_line(self, line: Line) -> Section {
  Section { ..self, lines: @lines.filter(it => it.id != line.id) + [line] }
}

pub fn Section.trench(self, plan: Plan) -> Trench {
  digging = @standards.digging
  Trench {
    x: ticks(plan.position),
    floor: ticks(plan.depth) + 2 * plan.size + ticks(digging.bedding),
    half_floor: plan.size + ticks(digging.working_room),
    lean: if plan.walls is :shored { 0 } else { digging.slope_in(@street.ground).units },
  }
}

// `overrun` is how far the top reaches past the street's nearer boundary, or else 0.
pub data TrenchSize { top: Meters, floor: Meters, depth: Meters, overrun: Meters }

pub fn Section.trench_size(self, plan: Plan) -> TrenchSize {
  trench = @trench(plan)
  to_boundary = min(trench.x, ticks(@street.width) - trench.x)
  TrenchSize {
    top: rounded_up(2 * trench.half_top()),
    floor: rounded_up(2 * trench.half_floor),
    depth: rounded_up(trench.floor),
    overrun: rounded_up(max(0, trench.half_top() - to_boundary)),
  }
}

pub fn Section.required_gap(self, a: Line, b: Line) -> Gap {
  @standards.gaps.between(a.service, b.service)
}

// This is negative if the two overlap.
pub fn actual_gap(a: Line, b: Line) -> Meters {
  rounded_down(geometry.clearance(a.plan.circle(), b.plan.circle()))
}

pub fn Section.are_too_close(self, a: Line, b: Line) -> Bool {
  geometry.are_within(a.plan.circle(), b.plan.circle(), ticks(@required_gap(a, b)))
}

// Whether `digger`'s trench passes through `other`, so that `digger` has to be laid first.
pub fn Section.digs_through(self, digger: Line, other: Line) -> Bool {
  digger.id != other.id and @trench(digger.plan).passes_through(other.plan.circle())
}

// The lines that are already in the ground where `digger`'s trench goes.
pub fn Section.laid_in_trench(self, digger: Line) -> List<Line> {
  @lines.filter(it => it.is_laid() and @digs_through(digger, it))
}

// Whether `digger`'s trench passes through `other`, and comes too late to be first.
pub fn Section.uncovers(self, digger: Line, other: Line) -> Bool {
  @digs_through(digger, other) and not digger.comes_before(other, @today)
}

// Or whether it says that it was first, and that has to be vouched for.
pub fn Section.is_in_doubt(self, digger: Line, other: Line) -> Bool {
  digger.is_backdated_before(other) and @digs_through(digger, other)
}

// This is negative if the two trenches overlap.
pub fn Section.ground_between(self, a: Line, b: Line) -> Meters {
  rounded_down(geometry.ground_between(@trench(a.plan), @trench(b.plan)))
}

pub fn Section.are_trenches_too_near(self, a: Line, b: Line) -> Bool {
  @ground_between(a, b) < @standards.digging.ground_between
}

pub fn Section.shared_days(self, a: Line, b: Line) -> Days {
  a.days(@today).shared_with(b.days(@today))
}

// If either trench passes through the other's line, that's what is wrong, and this doesn't apply.
pub fn Section.are_open_together(self, a: Line, b: Line) -> Bool {
  a.id != b.id
    and not (a.is_laid() or b.is_laid() or @shared_days(a, b).is_empty())
    and @are_trenches_too_near(a, b)
    and not (@digs_through(a, b) or @digs_through(b, a))
}

// ## The harm that must never happen

// Lines are marked just when the gap that's shown is less than the chief's, whichever is named
// first.
pub proof fn marks_match_the_figures(section: Section, a: Line, b: Line) {
  claim section.are_too_close(a, b) == (actual_gap(a, b) < section.required_gap(a, b))
  claim section.are_too_close(a, b) == section.are_too_close(b, a)

  geometry.clearance_decides(a.plan.circle(), b.plan.circle(), ticks(section.required_gap(a, b)))
}

// A change of width neither makes a clash nor hides one, and changes no gap.
pub proof fn clashes_ignore_the_width(
  section: Section,
  a: Line,
  b: Line,
  gain: Meters,
  after: Section,
  new_a: Line,
  new_b: Line,
) {
  require after.standards == section.standards and after.today == section.today
  require after.street.ground == section.street.ground
  require a.plan.remeasured(gain) == new_a.plan and new_a == Line { ..a, plan: new_a.plan }
  require b.plan.remeasured(gain) == new_b.plan and new_b == Line { ..b, plan: new_b.plan }
  claim after.are_too_close(new_a, new_b) == section.are_too_close(a, b)
  claim after.uncovers(new_a, new_b) == section.uncovers(a, b)
  claim after.is_in_doubt(new_a, new_b) == section.is_in_doubt(a, b)
  claim after.are_open_together(new_a, new_b) == section.are_open_together(a, b)
  claim after.ground_between(new_a, new_b) == section.ground_between(a, b)
  claim actual_gap(new_a, new_b) == actual_gap(a, b)
}
