// The shapes in a cross-section. Lengths are in ticks, `x` runs from the street's left boundary,
// and `y` runs down from the surface.

// Up to 100 m, which is more than any street or trench that can be entered.
pub type Length = Int where 0 <= it <= 200_000

// How far a wall leans out for each `rise` of its height.
pub type Lean = Int where 0 <= it <= 300

const rise = 100

pub data Circle { x: Length, y: Length, radius: Length } where radius > 0

// A flat floor at the depth `floor`, centered on `x`, and a wall from each end of it.
pub data Trench { x: Length, floor: Length, half_floor: Length, lean: Lean }

fn squared(n: Int) -> Int { n * n }

pub fn are_within(a: Circle, b: Circle, gap: Length) -> Bool {
  squared(a.x - b.x) + squared(a.y - b.y) < squared(a.radius + b.radius + gap)
}

// The distance between the two outsides, rounded down. It's negative if they overlap.
pub fn clearance(a: Circle, b: Circle) -> Int {
  (squared(a.x - b.x) + squared(a.y - b.y)).isqrt() - a.radius - b.radius
}

pub proof fn clearance_decides(a: Circle, b: Circle, gap: Length) {
  claim are_within(a, b, gap) == (clearance(a, b) < gap)
}

// Half of the trench's width at the surface, rounded up.
pub fn Trench.half_top(self) -> Int { @half_floor + (@floor * @lean).ceil_div(rise) }

// Whether digging this trench would lay bare any part of the circle.
pub fn Trench.passes_through(self, circle: Circle) -> Bool {
  // The center is `out` beyond the floor's nearer corner, and `up` above it.
  out = (circle.x - @x).abs() - @half_floor
  up = @floor - circle.y

  // The part of the trench that's nearest to the center is its floor, its corner or its wall.
  if out <= 0 { return up > -circle.radius }
  if @lean * out + rise * up <= 0 { return squared(out) + squared(up) < squared(circle.radius) }
  past_wall = rise * out - @lean * up
  past_wall <= 0 or squared(past_wall) < squared(circle.radius) * (squared(rise) + squared(@lean))
}

// ## Why `passes_through` is safe

spec fn Circle.has_point(self, x: Int, y: Int) -> Bool {
  (x - @x) * (x - @x) + (y - @y) * (y - @y) < @radius * @radius
}

spec fn Trench.has_point(self, x: Int, y: Int) -> Bool {
  y <= @floor and rise * ((x - @x).abs() - @half_floor) <= @lean * (@floor - y)
}

// No spade strikes a line unforeseen: if any point is in both shapes, the trench is said to pass
// through.
pub proof fn no_strike_is_missed(trench: Trench, circle: Circle, x: Int, y: Int) {
  require trench.has_point(x, y) and circle.has_point(x, y)
  claim trench.passes_through(circle)

  // Both the center and the point are measured from the floor's corner on their own side.
  (out, up) = ((circle.x - trench.x).abs() - trench.half_floor, trench.floor - circle.y)
  (point_out, point_up) = ((x - trench.x).abs() - trench.half_floor, trench.floor - y)

  // Folding them onto one side brings them no farther apart.
  squares_grow((out - point_out).abs(), (x - circle.x).abs())

  if up <= -circle.radius { squares_grow(circle.radius, point_up - up) }
  if out > 0 and trench.lean * out + rise * up <= 0 {
    corner_is_nearest(trench.lean, out, up, point_out, point_up)
  }

  past_wall = rise * out - trench.lean * up
  if past_wall > 0 {
    wall_is_nearest(trench.lean, past_wall, out - point_out, up - point_up, circle.radius)
  }
}

proof fn squares_grow(small: Int, large: Int) {
  require 0 <= small <= large
  claim small * small <= large * large
}

proof fn corner_is_nearest(lean: Int, out: Int, up: Int, x: Int, y: Int) {
  require out > 0 and lean * out + rise * up <= 0
  require y >= 0 and rise * x <= lean * y
  claim out * out + up * up <= (out - x) * (out - x) + (up - y) * (up - y)

  // Together these put the center and the point at least a right angle apart, seen from the corner.
  prove out * (lean * y - rise * x) >= 0
  prove y * (lean * out + rise * up) <= 0
}

// This is the Cauchy-Schwarz inequality, for the wall's normal and the step (dx, dy).
proof fn wall_is_nearest(lean: Int, past_wall: Int, dx: Int, dy: Int, radius: Int) {
  require 0 < past_wall <= rise * dx - lean * dy
  require dx * dx + dy * dy < radius * radius
  claim past_wall * past_wall < radius * radius * (rise * rise + lean * lean)

  (across, along) = (rise * dx - lean * dy, lean * dx + rise * dy)
  squares_grow(past_wall, across)
  prove across * across + along * along == (dx * dx + dy * dy) * (rise * rise + lean * lean)
}
