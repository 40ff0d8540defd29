test "exactly the gap is enough, and one tick less isn't" {
  // The centers are the ends of a 3-4-5 triangle's long side.
  (a, b) = (Circle { x: 0, y: 0, radius: 100 }, Circle { x: 300, y: 400, radius: 50 })
  expect clearance(a, b) == 350
  expect not are_within(a, b, 350) and are_within(a, b, 351)
  expect clearance(a, a) == -200 and are_within(a, a, 0)
}

// Its right corner is at (1100, 1000), and that wall goes 3 out for each 4 up.
const sloped = Trench { x: 1000, floor: 1000, half_floor: 100, lean: 75 }

expect sloped.half_top() == 850
expect Trench { ..sloped, floor: 1001 }.half_top() == 851

test "the ground between two trenches is rounded once, and not at each edge" {
  // Their tops are 851.5 to each side.
  (one, other) = (Trench { ..sloped, floor: 1002 }, Trench { ..sloped, floor: 1002, x: 3000 })
  expect ground_between(one, other) == 297 and ground_between(other, one) == 297
  expect ground_between(sloped, other) == 298 and ground_between(sloped, sloped) == -1700
}

test "a circle that touches the floor, a corner or a wall is spared, and a larger one isn't" {
  (out, y) = each((0, 1050), (130, 1040), (440, 630))
  touching = Circle { x: 1000 + each(out, -out), y, radius: 50 }
  expect not sloped.passes_through(touching)
  expect sloped.passes_through(Circle { ..touching, radius: 51 })
}

test "upright walls spare a circle that sloped ones would take" {
  beside = Circle { x: 1400, y: 200, radius: 50 }
  expect sloped.passes_through(beside)
  expect not Trench { ..sloped, lean: 0 }.passes_through(beside)
}

// How far a point is from the trench, by trying each thin layer of it in turn.
fn distance_by_layers(trench: Trench, x: Int, y: Int) -> F64 {
  var least = 1e9
  for layer in 0..=trench.floor * 20 {
    depth = F64(layer) / 20.0
    half_width = F64(trench.half_floor) + (F64(trench.floor) - depth) * F64(trench.lean) / 100.0
    (across, down) = (max(0.0, F64(x - trench.x).abs() - half_width), depth - F64(y))
    least = min(least, (across * across + down * down).sqrt())
  }

  least
}

test "a trench passes through what a slow search finds in it" (
  x: u8,
  y: u8,
  floor: u8,
  half_floor: u8,
  lean: Lean,
) {
  trench = Trench { x: 400, floor, half_floor, lean }
  (center_x, center_y) = (Int(x) * 4, Int(y) + 1)
  distance = distance_by_layers(trench, center_x, center_y)

  // The layers are only good to a tenth of a tick. The test above has the exact ties.
  for radius in 1..=center_y {
    if (distance - F64(radius)).abs() < 0.1 { continue }
    circle = Circle { x: center_x, y: center_y, radius }
    expect trench.passes_through(circle) == (distance < F64(radius))
  }
}
