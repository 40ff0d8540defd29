// The shapes in a cross-section. Lengths are in ticks, `x` runs from the street's left boundary,
// and `y` runs down from the surface. geometry_proofs.stet proves that the tests here are exact.

// Up to 100 m, which is more than any street or trench that can be entered.
pub type Length = Int where 0 <= it <= 200_000

// How far a wall leans out for each `rise` of its height.
pub type Lean = Int where 0 <= it <= 300

pub const rise = 100

pub data Circle { x: Length, y: Length, radius: Length } where radius > 0

// A flat floor at the depth `floor`, centered on `x`, and a wall from each end of it.
pub data Trench { x: Length, floor: Length, half_floor: Length, lean: Lean }

fn squared(n: Int) -> Int { n * n }

pub fn are_within(a: Circle, b: Circle, gap: Length) -> Bool {
  squared(a.x - b.x) + squared(a.y - b.y) < squared(a.radius + b.radius + gap)
}

// The distance between the two outsides, rounded down. It's negative if they overlap.
pub fn clearance(a: Circle, b: Circle) -> Int {
  (squared(a.x - b.x) + squared(a.y - b.y)).isqrt() - a.radius - b.radius
}

pub proof fn clearance_decides(a: Circle, b: Circle, gap: Length) {
  claim are_within(a, b, gap) == (clearance(a, b) < gap)
}

// Half of the trench's width at the surface, rounded up.
pub fn Trench.half_top(self) -> Int { @half_floor + (@floor * @lean).ceil_div(rise) }

// The ground between two trenches' true edges at the surface, rounded down. It's negative if they
// overlap.
pub fn ground_between(a: Trench, b: Trench) -> Int {
  leaning = (a.floor * a.lean + b.floor * b.lean).ceil_div(rise)
  (a.x - b.x).abs() - a.half_floor - b.half_floor - leaning
}

// Whether digging this trench would lay bare any part of the circle.
pub fn Trench.passes_through(self, circle: Circle) -> Bool {
  // The center is `out` beyond the floor's nearer corner, and `up` above it.
  out = (circle.x - @x).abs() - @half_floor
  up = @floor - circle.y

  // The part of the trench that's nearest to the center is its floor, its corner or its wall.
  if out <= 0 { return up > -circle.radius }
  if @lean * out + rise * up <= 0 { return squared(out) + squared(up) < squared(circle.radius) }
  past_wall = rise * out - @lean * up
  past_wall <= 0 or squared(past_wall) < squared(circle.radius) * (squared(rise) + squared(@lean))
}
