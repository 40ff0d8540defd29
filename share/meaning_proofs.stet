// What NOTES.md means by too close, in a trench, outside the street, laid first and open together,
// and proofs that the checks mean the same. Nothing here runs.
//
// The definitions are written from NOTES.md's words, in millimeters, and call none of the code that
// they judge. Keep it so, or one slip would change a check together with its claim.
import time { Date }
import ./clashes
import ./line { Line, Plan }
import ./measures { Meters }
import ./geometry_proofs { Point }
import ./section { Section, actual_gap }
import ./services { Service }
import ./standards { Gaps }
import ./street { Street }

// ## The words

spec fn mm(length: Meters) -> Int { length.units * 10 }

pub proof fn a_meter_is_a_thousand_mm() { claim mm(1) == 1_000 }

// The position is to the line's center, the depth is to its top, and the size is its diameter.
spec fn is_in_line(point: Point, plan: Plan) -> Bool {
  Point { x, y, scale } = point

  // These are doubled, so that an odd size needs no fraction.
  across = 2 * (x - mm(plan.position) * scale)
  down = 2 * (y - mm(plan.depth) * scale) - plan.size * scale
  scale > 0 and across * across + down * down < (plan.size * scale) * (plan.size * scale)
}

// The floor is the line's size plus the working room on each side, and lies the bedding's thickness
// under the line. The walls slope as the ground needs, or are upright if they're shored.
spec fn is_in_trench(point: Point, section: Section, plan: Plan) -> Bool {
  Point { x, y, scale } = point
  above_floor = floor_depth(section, plan) * scale - y
  width_needed = 2 * (x - mm(plan.position) * scale).abs()
  widening = width_needed - floor_width(section, plan) * scale
  scale > 0 and above_floor >= 0 and widening * mm(1) <= 2 * lean(section, plan) * above_floor
}

spec fn floor_depth(section: Section, plan: Plan) -> Int {
  mm(plan.depth) + plan.size + mm(section.standards.digging.bedding)
}

spec fn floor_width(section: Section, plan: Plan) -> Int {
  plan.size + 2 * mm(section.standards.digging.working_room)
}

// How far each wall leans out for each meter that it rises.
spec fn lean(section: Section, plan: Plan) -> Int {
  digging = section.standards.digging
  match (plan.walls, section.street.ground) {
    (:shored, _) => 0
    (:sloped, :sand) => mm(digging.sand_slope)
    (:sloped, :gravel) => mm(digging.gravel_slope)
    (:sloped, :rock) => mm(digging.rock_slope)
  }
}

// A trench's left and right edges at the surface. These are doubled, and in thousandths of a
// millimeter, so that nothing is rounded.
spec fn edges(section: Section, plan: Plan) -> (Int, Int) {
  top = floor_width(section, plan) * 1_000 + 2 * lean(section, plan) * floor_depth(section, plan)
  (fine(plan.position) - top, fine(plan.position) + top)
}

spec fn fine(length: Meters) -> Int { 2_000 * mm(length) }

spec fn ground_left(section: Section, a: Plan, b: Plan) -> Int {
  ((a_left, a_right), (b_left, b_right)) = (edges(section, a), edges(section, b))
  max(b_left - a_right, a_left - b_right)
}

spec fn are_open_too_near(day: Int, section: Section, a: Line, b: Line) -> Bool {
  is_shared = is_work_day(day, a.plan, section.today) and is_work_day(day, b.plan, section.today)
  is_near = ground_left(section, a.plan, b.plan) < fine(section.standards.digging.ground_between)
  a.id != b.id and a.laid is none and b.laid is none and is_shared and is_near
}

spec fn chiefs_gap(gaps: Gaps, one: Service, other: Service) -> Meters {
  water = one is :water or other is :water
  sewer = one is :sewer or other is :sewer
  power = one is :power or other is :power
  telephone = one is :telephone or other is :telephone
  match (water, sewer, power, telephone) {
    (true, true, _, _) => gaps.water_sewer
    (true, _, true, _) => gaps.water_power
    (true, _, _, true) => gaps.water_telephone
    (_, true, true, _) => gaps.sewer_power
    (_, true, _, true) => gaps.sewer_telephone
    (_, _, true, true) => gaps.power_telephone
    (true, _, _, _) => gaps.water_water
    (_, true, _, _) => gaps.sewer_sewer
    (_, _, true, _) => gaps.power_power
    else => gaps.telephone_telephone
  }
}

// A line's rim isn't counted as in it, so exactly the gap is enough.
spec fn breach_gap(p: Point, q: Point, section: Section, a: Line, b: Line) -> Bool {
  gap = mm(chiefs_gap(section.standards.gaps, a.service, b.service))
  is_in_line(p, a.plan) and is_in_line(q, b.plan) and geometry_proofs.are_within(p, q, gap)
}

spec fn is_struck(point: Point, section: Section, digger: Line, other: Line) -> Bool {
  is_in_trench(point, section, digger.plan) and is_in_line(point, other.plan)
}

// Every calendar day counts, the laying date is the last, and an overdue line's run on to today.
spec fn is_work_day(day: Int, plan: Plan, today: Date) -> Bool {
  has_begun = plan.date.day_number() - day < plan.work_days
  has_begun and (day <= plan.date.day_number() or day <= today.day_number())
}

spec fn is_done_first(a: Plan, b: Plan, today: Date) -> Bool {
  every mine: Int {
    every theirs: Int {
      if is_work_day(mine, a, today) and is_work_day(theirs, b, today) { mine < theirs }
    }
  }
}

spec fn sticks_out(point: Point, plan: Plan, street: Street) -> Bool {
  is_in_line(point, plan) and not 0 < point.x < mm(street.width) * point.scale
}

// ## The checks agree with them

// Two lines are too close just if some part of one is within the chief's gap of the other.
pub proof fn too_close(section: Section, a: Line, b: Line) {
  claim section.are_too_close(a, b) == any p: Point {
    any q: Point { breach_gap(p, q, section, a, b) }
  }

  (one, other) = (a.plan.circle(), b.plan.circle())
  gap = measures.ticks(section.required_gap(a, b))
  shown_gaps(section, a, b)
  prove every p: Point {
    every q: Point {
      if breach_gap(p, q, section, a, b) { section.are_too_close(a, b) }
    }
  } by {
    same_line(p, a.plan)
    same_line(q, b.plan)
    geometry_proofs.no_near_pair_is_missed(one, other, gap, in_ticks(p), in_ticks(q))
  }

  if section.are_too_close(a, b) {
    geometry_proofs.no_near_pair_is_made_up(one, other, gap)
    (p, q) =
      (geometry_proofs.facing_point(one, other, gap), geometry_proofs.facing_point(other, one, gap))
    same_line(p, a.plan)
    same_line(q, b.plan)
    prove breach_gap(in_mm(p), in_mm(q), section, a, b)
  }
}

// A trench passes through another line just if some point is in both.
pub proof fn in_a_trench(section: Section, digger: Line, other: Line) {
  claim section.digs_through(digger, other)
    == (digger.id != other.id and any point: Point { is_struck(point, section, digger, other) })

  (trench, circle) = (section.trench(digger.plan), other.plan.circle())
  prove every point: Point {
    if is_struck(point, section, digger, other) { trench.passes_through(circle) }
  } by {
    same_line(point, other.plan)
    same_trench(point, section, digger.plan)
    geometry_proofs.no_strike_is_missed(trench, circle, in_ticks(point))
  }

  if trench.passes_through(circle) {
    geometry_proofs.no_strike_is_made_up(trench, circle)
    nearest = geometry_proofs.nearest_point(trench, circle)
    same_line(nearest, other.plan)
    same_trench(nearest, section, digger.plan)
    prove is_struck(in_mm(nearest), section, digger, other)
  }
}

// A line fits in a street just if all of it is between the boundaries.
pub proof fn inside_the_street(plan: Plan, street: Street) {
  claim plan.fits_in(street) == not any point: Point { sticks_out(point, plan, street) }

  (center, width) = (mm(plan.position), mm(street.width))
  prove every point: Point {
    if sticks_out(point, plan, street) { not plan.fits_in(street) }
  } by {
    across = 2 * (point.x - center * point.scale).abs()
    if plan.fits_in(street) {
      geometry_proofs.squares_grow(plan.size * point.scale, across)
    }
  }

  // One that doesn't fit sticks out at the level of its center.
  if not plan.fits_in(street) {
    x = if 2 * center < plan.size { 0 } else { max(center, width) }
    geometry_proofs.squares_grow_strictly(4 * (x - center).abs(), 2 * plan.size)
    prove sticks_out(Point { x: 2 * x, y: 2 * mm(plan.depth) + plan.size, scale: 2 }, plan, street)
  }
}

// Which of two lines is in the ground before work on the other begins.
pub proof fn laid_first(a: Line, b: Line, today: Date) {
  claim a.comes_before(b, today) == match (a.laid, b.laid) {
    (some(_), none) => true
    (none, some(_)) => false
    (none, none) => is_done_first(a.plan, b.plan, today)
    (some(mine), some(theirs)) if mine.day == theirs.day => mine.recorded_at < theirs.recorded_at
    (some(mine), some(theirs)) => mine.day < theirs.day
  }

  if a.laid is none {
    prove is_work_day(a.day(today).day_number(), a.plan, today)
    prove is_work_day(b.plan.first_day(), b.plan, today)
  }
}

// A trench through a line is a fault unless it comes first, so two lines can't both be let off.
pub proof fn out_of_turn(section: Section, a: Line, b: Line) {
  claim section.uncovers(a, b)
    == (section.digs_through(a, b) and not a.comes_before(b, section.today))
  claim if section.digs_through(a, b) and section.digs_through(b, a) {
    section.uncovers(a, b) or section.uncovers(b, a)
  }
}

// A clash waits for the chief while a laid line's trench passes through another, its day is the
// earlier but it was recorded after, and the chief has neither confirmed nor corrected that day.
pub proof fn waiting_for_the_chief(section: Section, a: Line, b: Line) {
  claim section.is_in_doubt(a, b) == match (a.laid, b.laid) {
    (some(mine), some(theirs)) if not mine.is_vouched_for =>
      section.digs_through(a, b) and mine.day < theirs.day and theirs.recorded_at < mine.recorded_at
    else => false
  }
}

// The required gap is the chief's, and the actual one is the true gap, rounded down to a
// centimeter.
pub proof fn shown_gaps(section: Section, a: Line, b: Line) {
  claim section.required_gap(a, b) == chiefs_gap(section.standards.gaps, a.service, b.service)

  // As in `is_in_line`, these are doubled.
  spec across = 2 * (mm(a.plan.position) - mm(b.plan.position))
  spec down = 2 * (mm(a.plan.depth) - mm(b.plan.depth)) + a.plan.size - b.plan.size
  spec least = 2 * mm(actual_gap(a, b)) + a.plan.size + b.plan.size
  claim least <= (across * across + down * down).isqrt() < least + 2 * mm(0.01)
}

// The days that a clash gives are just those that both plans have, and the ground is the true one,
// rounded down to a centimeter.
pub proof fn shown_days_and_ground(section: Section, a: Line, b: Line, day: Int) {
  spec shared = section.shared_days(a, b)
  claim if a.laid is none and b.laid is none {
    (shared.first <= day <= shared.last)
      == (is_work_day(day, a.plan, section.today) and is_work_day(day, b.plan, section.today))
  }

  spec least = fine(section.ground_between(a, b))
  claim least <= ground_left(section, a.plan, b.plan) < least + fine(0.01)
}

// Two plans are open together just if they share a day with less than the chief's ground between
// them, and neither trench passes through the other's line.
pub proof fn open_together(section: Section, a: Line, b: Line) {
  spec is_through = section.digs_through(a, b) or section.digs_through(b, a)
  claim section.are_open_together(a, b)
    == (not is_through and any day: Int { are_open_too_near(day, section, a, b) })

  first = section.shared_days(a, b).first
  shown_days_and_ground(section, a, b, first)
}

// The harm: two crews are never sent into the same ground unwarned, whatever kind the clash is.
pub proof fn both_crews_are_warned(section: Section, a: Line, b: Line, day: Int) {
  require section.lines.has(a) and section.lines.has(b) and are_open_too_near(day, section, a, b)
  claim every id in [a.engineer_id, b.engineer_id] {
    any clash in clashes.of_engineer(section, id) {
      clash.is_open() and clash.has_line(a.id) and clash.has_line(b.id)
    }
  }

  // If they aren't open together, then one's trench passes through the other, and not in time.
  open_together(section, a, b)
  clashes.both_are_told(section, a, b, a.engineer_id)
  clashes.both_are_told(section, a, b, b.engineer_id)
}

// A trench's figures are the true ones, rounded up to a centimeter.
pub proof fn shown_trench(section: Section, plan: Plan) {
  spec shown = section.trench_size(plan)
  spec (floor, depth) = (floor_width(section, plan), floor_depth(section, plan))
  claim mm(shown.floor) == floor.ceil_div(10) * 10 and mm(shown.depth) == depth.ceil_div(10) * 10

  // These two are in thousandths of a millimeter.
  spec top = floor * 1_000 + 2 * lean(section, plan) * depth
  spec room = min(mm(plan.position), mm(section.street.width) - mm(plan.position)) * 1_000
  claim mm(shown.top) == top.ceil_div(10_000) * 10
  claim mm(shown.overrun) == max(0, top - 2 * room).ceil_div(20_000) * 10
}

// ## Between millimeters and ticks

spec fn in_ticks(point: Point) -> Point { Point { ..point, x: 2 * point.x, y: 2 * point.y } }
spec fn in_mm(point: Point) -> Point { Point { ..point, scale: 2 * point.scale } }

proof fn same_line(point: Point, plan: Plan) {
  claim is_in_line(point, plan) == geometry_proofs.is_in_circle(in_ticks(point), plan.circle())
  claim is_in_line(in_mm(point), plan) == geometry_proofs.is_in_circle(point, plan.circle())
}

proof fn same_trench(point: Point, section: Section, plan: Plan) {
  spec trench = section.trench(plan)
  claim is_in_trench(point, section, plan) == geometry_proofs.is_in_trench(in_ticks(point), trench)
  claim is_in_trench(in_mm(point), section, plan) == geometry_proofs.is_in_trench(point, trench)
}
