// The parts of a drawing that are behind the lines: the ground, the road, the houses and the
// rulers.
import ../../share/measures { ticks }
import ../../share/street { Street }
import ./frame { Frame, surface, width }

pub view Backdrop(street: Street, frame: Frame) {
  sidewalk = frame.span(ticks(street.sidewalk))

  <rect
    class="soil {street.ground.name}"
    y={surface}
    width={width}
    height={frame.bottom() - surface}
  />
  <rect
    class="road"
    x={frame.left}
    y={surface - 4.0}
    width={frame.right() - frame.left}
    height="4"
  />

  // The right side is the left one in a mirror.
  for (x, facing) in [(frame.left, 1), (frame.right(), -1)] key facing {
    <g transform="translate({x} {surface}) scale({facing} 1)">
      <rect class="sidewalk" y="-9" width={sidewalk} height="9"/>
      <rect class="plot" x={-frame.left} width={frame.left} height={frame.bottom() - surface}/>
      <path class="house" d="M0 0V-72h-8v6h-6a22 22 0 0 0-44 0h-6v-6h-8V0z"/>
      <path
        class="opening"
        d="M-27 0v-20a9 9 0 0 0-18 0V0zM-12-38v-10a5 5 0 0 0-10 0v10zM-50-38v-10a5 5 0 0 0-10 0v10z"
      />
      <line class="boundary" y2={frame.bottom() - surface}/>
    </g>
  }
}

pub view Rulers(street: Street, frame: Frame, lettering: F64) {
  meter = ticks(1)
  (down, across) = (step(frame, 16.0 * lettering), step(frame, 35.0 * lettering))

  <g class="ruler depths" font-size={12.0 * lettering} aria-hidden="true">
    for depth in 1..=frame.depth {
      y = frame.y(depth * meter)
      <line x2={width} y1={y} y2={y}/>
      if depth % down == 0 { <text x="10" y={y - 5.0}>"{depth} m"</text> }
    }
  </g>
  <g class="ruler positions" font-size={12.0 * lettering} aria-hidden="true">
    for position in 0..=street.width.to_int(:down) {
      x = frame.x(position * meter)
      <line x1={x} x2={x} y1={frame.bottom()} y2={frame.bottom() + 6.0 * lettering}/>
      if position % across == 0 {
        <text x={x} y={frame.bottom() + 21.0 * lettering}>"{position}"</text>
      }
    }
  </g>
}

// How many meters apart a ruler's figures are, if each needs this much room.
fn step(frame: Frame, room: F64) -> Int {
  [1, 2, 3, 5, 10].first_where(meters => frame.span(meters * ticks(1)) >= room) else 20
}
