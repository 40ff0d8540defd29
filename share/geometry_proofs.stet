// Proves that geometry.stet's formulas are exact, by taking each shape as the points that are in
// it. Nothing here runs.
import ./geometry { Circle, Length, Trench, rise }

// The point (x / scale, y / scale), so that it can lie between two ticks.
pub spec data Point { x: Int, y: Int, scale: Int }

spec fn length_squared(dx: Int, dy: Int) -> Int { dx * dx + dy * dy }

// A circle's rim isn't part of it, so that touching it does no harm.
pub spec fn is_in_circle(point: Point, circle: Circle) -> Bool {
  Point { x, y, scale } = point
  radius = circle.radius * scale
  scale > 0 and length_squared(x - circle.x * scale, y - circle.y * scale) < radius * radius
}

pub spec fn is_in_trench(point: Point, trench: Trench) -> Bool {
  Point { x, y, scale } = point
  (out, up) = ((x - trench.x * scale).abs() - trench.half_floor * scale, trench.floor * scale - y)
  scale > 0 and up >= 0 and rise * out <= trench.lean * up
}

// Any two points can be written in one scale.
pub spec fn are_within(p: Point, q: Point, gap: Int) -> Bool {
  p.scale == q.scale and length_squared(p.x - q.x, p.y - q.y) <= (gap * p.scale) * (gap * p.scale)
}

// ## Trenches

// No spade strikes a line unforeseen: if any point is in both shapes, the trench is said to pass
// through.
pub proof fn no_strike_is_missed(trench: Trench, circle: Circle, point: Point) {
  require is_in_trench(point, trench) and is_in_circle(point, circle)
  claim trench.passes_through(circle)

  // Both the center and the point are measured from the floor's corner on their own side.
  Point { x, y, scale } = point
  (out, up) = ((circle.x - trench.x).abs() - trench.half_floor, trench.floor - circle.y)
  point_out = (x - trench.x * scale).abs() - trench.half_floor * scale
  point_up = trench.floor * scale - y

  // Folding them onto one side brings them no farther apart.
  prove out * scale == (circle.x * scale - trench.x * scale).abs() - trench.half_floor * scale
  squares_grow((out * scale - point_out).abs(), (x - circle.x * scale).abs())
  folded_strike(trench.lean, out, up, circle.radius, Point { x: point_out, y: point_up, scale })
}

// The three cases of `passes_through`, with the floor's corner as the origin.
proof fn folded_strike(lean: Int, out: Int, up: Int, radius: Int, point: Point) {
  require radius > 0 and point.scale > 0 and point.y >= 0 and rise * point.x <= lean * point.y
  require length_squared(out * point.scale - point.x, up * point.scale - point.y)
    < (radius * point.scale) * (radius * point.scale)

  spec past_wall = rise * out - lean * up
  claim up > -radius
  claim if out > 0 and lean * out + rise * up <= 0 { length_squared(out, up) < radius * radius }
  claim if past_wall > 0 {
    past_wall * past_wall < radius * radius * length_squared(rise, lean)
  }

  Point { x, y, scale } = point
  if up <= -radius { squares_grow(radius * scale, y - up * scale) }
  if out > 0 and lean * out + rise * up <= 0 {
    prove (lean * out + rise * up) * scale <= 0
    corner_is_nearest(lean, out * scale, up * scale, x, y)
    scaling_keeps_order(length_squared(out, up), radius * radius, scale)
  }

  if past_wall > 0 {
    wall_is_nearest(lean, past_wall * scale, out * scale - x, up * scale - y, radius * scale)
    scaling_keeps_order(past_wall * past_wall, radius * radius * length_squared(rise, lean), scale)
  }
}

// Nobody is warned for nothing: if a trench is said to pass through, this point is in both shapes.
pub proof fn no_strike_is_made_up(trench: Trench, circle: Circle) {
  require trench.passes_through(circle)
  claim is_in_trench(nearest_point(trench, circle), trench)
  claim is_in_circle(nearest_point(trench, circle), circle)

  (out, up) = ((circle.x - trench.x).abs() - trench.half_floor, trench.floor - circle.y)
  if out <= 0 and up < 0 { squares_grow_strictly(-up, circle.radius) }

  // On the wall, the point lies straight along the wall's normal from the center.
  Point { x, y, scale } = nearest_point(trench, circle)
  past_wall = rise * out - trench.lean * up
  if out > 0 and trench.lean * out + rise * up > 0 and past_wall > 0 {
    (dx, dy) = (x - circle.x * scale, y - circle.y * scale)
    prove (dx == rise * past_wall or dx == -rise * past_wall) and dy == -trench.lean * past_wall
    normal_is_short(trench.lean, past_wall, dx, dy, circle.radius, scale)
  }
}

// The point of the trench that's nearest to the circle's center.
pub spec fn nearest_point(trench: Trench, circle: Circle) -> Point {
  Trench { x, floor, half_floor, lean } = trench
  side = if circle.x < x { -1 } else { 1 }
  (out, up) = ((circle.x - x).abs() - half_floor, floor - circle.y)
  if out <= 0 {
    return Point { x: circle.x, y: min(circle.y, floor), scale: 1 }
  }

  (corner, along) = (x + side * half_floor, lean * out + rise * up)
  if along <= 0 { return Point { x: corner, y: floor, scale: 1 } }
  if rise * out <= lean * up { return Point { x: circle.x, y: circle.y, scale: 1 } }

  scale = length_squared(rise, lean)
  Point { x: corner * scale + side * lean * along, y: floor * scale - rise * along, scale }
}

// ## Gaps

pub proof fn no_near_pair_is_missed(a: Circle, b: Circle, gap: Length, p: Point, q: Point) {
  require is_in_circle(p, a) and is_in_circle(q, b) and are_within(p, q, gap)
  claim geometry.are_within(a, b, gap)

  // Go from one center to its point, across to the other point, and on to the other center.
  scale = p.scale
  (ax, ay, bx, by) = (a.x * scale, a.y * scale, b.x * scale, b.y * scale)
  triangle(p.x - ax, p.y - ay, a.radius * scale, q.x - p.x, q.y - p.y, gap * scale)
  triangle(q.x - ax, q.y - ay, (a.radius + gap) * scale, bx - q.x, by - q.y, b.radius * scale)
  reach = a.radius + b.radius + gap
  scaling_keeps_order(length_squared(a.x - b.x, a.y - b.y), reach * reach, scale)
}

pub proof fn no_near_pair_is_made_up(a: Circle, b: Circle, gap: Length) {
  require geometry.are_within(a, b, gap)
  claim is_in_circle(facing_point(a, b, gap), a) and is_in_circle(facing_point(b, a, gap), b)
  claim are_within(facing_point(a, b, gap), facing_point(b, a, gap), gap)

  (apart, reach) = (length_squared(a.x - b.x, a.y - b.y), a.radius + b.radius + gap)
  scaling_keeps_order(apart, reach * reach, a.radius)
  scaling_keeps_order(apart, reach * reach, b.radius)
  if gap > 0 { scaling_keeps_order(apart, reach * reach, gap) }
}

// The way between the centers is shared out in proportion to one radius, the gap and the other.
pub spec fn facing_point(a: Circle, b: Circle, gap: Length) -> Point {
  scale = a.radius + b.radius + gap
  Point { x: a.x * scale + (b.x - a.x) * a.radius, y: a.y * scale + (b.y - a.y) * a.radius, scale }
}

// ## Algebra

pub proof fn squares_grow(small: Int, large: Int) {
  require 0 <= small <= large
  claim small * small <= large * large
}

pub proof fn squares_grow_strictly(small: Int, large: Int) {
  require 0 <= small < large
  claim small * small < large * large
}

proof fn scaling_keeps_order(a: Int, b: Int, scale: Int) {
  require scale > 0
  claim (a * scale * scale < b * scale * scale) == (a < b)
}

proof fn corner_is_nearest(lean: Int, out: Int, up: Int, x: Int, y: Int) {
  require out > 0 and lean * out + rise * up <= 0
  require y >= 0 and rise * x <= lean * y
  claim out * out + up * up <= (out - x) * (out - x) + (up - y) * (up - y)

  // Together these put the center and the point at least a right angle apart, seen from the corner.
  prove out * (lean * y - rise * x) >= 0
  prove y * (lean * out + rise * up) <= 0
}

// This is the Cauchy-Schwarz inequality, for the wall's normal and the step (dx, dy).
proof fn wall_is_nearest(lean: Int, past_wall: Int, dx: Int, dy: Int, radius: Int) {
  require 0 < past_wall <= rise * dx - lean * dy
  require dx * dx + dy * dy < radius * radius
  claim past_wall * past_wall < radius * radius * (rise * rise + lean * lean)

  (across, along) = (rise * dx - lean * dy, lean * dx + rise * dy)
  squares_grow(past_wall, across)
  prove across * across + along * along == (dx * dx + dy * dy) * (rise * rise + lean * lean)
}

proof fn normal_is_short(lean: Int, past_wall: Int, dx: Int, dy: Int, radius: Int, scale: Int) {
  require (dx == rise * past_wall or dx == -rise * past_wall) and dy == -lean * past_wall
  require scale == length_squared(rise, lean) and past_wall * past_wall < radius * radius * scale
  claim length_squared(dx, dy) < (radius * scale) * (radius * scale)

  prove length_squared(dx, dy) == past_wall * past_wall * scale
  prove (radius * radius * scale - past_wall * past_wall) * scale > 0
}

// A step that's shorter than `a`, and then one that's no longer than `b`, fall short of their sum.
proof fn triangle(ax: Int, ay: Int, a: Int, bx: Int, by: Int, b: Int) {
  require a > 0 and length_squared(ax, ay) < a * a
  require b >= 0 and length_squared(bx, by) <= b * b
  claim length_squared(ax + bx, ay + by) < (a + b) * (a + b)

  (along, across) = (ax * bx + ay * by, ax * by - ay * bx)
  prove along * along + across * across == length_squared(ax, ay) * length_squared(bx, by)
  products_grow(length_squared(ax, ay), a * a, length_squared(bx, by), b * b)
  if along > a * b { squares_grow_strictly(a * b, along) }
}

proof fn products_grow(a: Int, larger_a: Int, b: Int, larger_b: Int) {
  require 0 <= a <= larger_a and 0 <= b <= larger_b
  claim a * b <= larger_a * larger_b
}
