// Where things go on a drawing of a section. It has one scale both ways, so gaps and slopes look
// true.
import ../../share/geometry { Trench }
import ../../share/measures { ticks }
import ../../share/section { Section }

pub const width = 1200.0
pub const surface = 112.0

const margin = 70.0
const most_soil = 360.0
const ruler_height = 30.0

// `scale` is in the drawing's units for each tick, and `depth` is in meters.
pub data Frame { scale: F64, left: F64, depth: Int }

pub fn Frame.new(section: Section) -> Frame {
  deepest = section.lines.map(line => section.trench(line.plan).floor).max() else 0
  depth = max(3, (deepest + ticks(0.4)).ceil_div(ticks(1)))
  street_width = F64(ticks(section.street.width))
  scale = min((width - 2.0 * margin) / street_width, most_soil / F64(depth * ticks(1)))
  Frame { scale, left: (width - street_width * scale) / 2.0, depth }
}

pub fn Frame.span(self, length: Int) -> F64 { F64(length) * @scale }
pub fn Frame.x(self, across: Int) -> F64 { @left + @span(across) }
pub fn Frame.y(self, down: Int) -> F64 { surface + @span(down) }
pub fn Frame.right(self) -> F64 { width - @left }
pub fn Frame.bottom(self) -> F64 { @y(@depth * ticks(1)) }
pub fn Frame.height(self, lettering: F64) -> F64 { @bottom() + ruler_height * lettering }

// The trench's corners, as a polygon's `points`.
pub fn Frame.outline(self, trench: Trench) -> Text {
  (top, floor) = (trench.half_top(), Int(trench.half_floor))
  corners: [(Int, Int)] = [(-top, 0), (-floor, trench.floor), (floor, trench.floor), (top, 0)]
  corners.map(((out, down)) => "{@x(trench.x + out).to_fixed(1)},{@y(down).to_fixed(1)}").join(" ")
}

// What the page's margins take from a small window's width, in pixels.
const page_margins = 34

// How much to enlarge the drawing's words, so that they don't shrink with it in a small window.
pub fn lettering_in(window_width: Int) -> F64 {
  if F64(window_width) >= width { 1.0 } else { width / F64(max(240, window_width) - page_margins) }
}

// The room that a line's tag takes, with the width under it.
pub const label_width = 80.0
pub const label_height = 40.0

// The fewest rows that `spread` can fit this many labels in.
pub fn label_rows(count: Int, room: F64) -> Int {
  (F64(count - 1) * room / (width - room)).ceil().to_int_clamped(1, max(1, count))
}

// Moves labels, which are in order from the left and take the rows in turn, until they're on the
// drawing and those in one row are `room` apart.
pub fn spread(wanted: [F64], room: F64, rows: Int) -> List<F64> {
  spacing = room / F64(rows)
  var places = List<F64>()
  for x in wanted {
    places.push(max(x, places.last().map(it => it + spacing) else room / 2.0))
  }

  var limit = width - room / 2.0
  for at in reverse 0..places.size {
    places[at] = min(places[at], limit)
    limit = places[at] - spacing
  }

  places
}

expect spread([300.0, 310.0, 600.0], 50.0, 1) == [300.0, 350.0, 600.0]
expect spread([10.0, 1170.0, 1190.0], 50.0, 1) == [25.0, 1125.0, 1175.0]
expect spread([10.0, 10.0, 10.0], 50.0, 2) == [25.0, 50.0, 75.0]
expect [0, 15, 16, 40].map(count => label_rows(count, label_width)) == [1, 1, 2, 3]
