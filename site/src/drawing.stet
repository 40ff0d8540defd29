// The drawing of a cross-section.
import viewport
import ../../share/clashes { Clash }
import ../../share/line { Line }
import ../../share/measures { ticks }
import ../../share/section { Section }
import ./backdrop { Backdrop, Rulers }
import ./frame {
  Frame, label_height, label_rows, label_width, lettering_in, spread, surface, width,
}

// The `selected` line's trench is picked out, with the gap that it has to keep from each other
// line.
pub view Drawing(
  section: Section,
  frame: Frame,
  found: [Clash],
  selected: Str,
  on.pick: Text,
  children: view(),
  ...svg,
) {
  live lettering = lettering_in(viewport.width)
  live rows = label_rows(section.lines.size, label_width * @lettering)
  live top = min(0.0, label_top(@rows - 1, @lettering) - 2.0 * @lettering)

  <svg
    class="drawing"
    viewBox="0 {@top} {width} {frame.height(@lettering) - @top}"
    role="group"
    aria-label="Cross-section of {section.street.name}"
    ...
  >
    <Backdrop street={section.street} frame={frame}/>
    <Trenches section={section} frame={frame} found={found} selected={selected}/>
    <Rulers street={section.street} frame={frame} lettering={@lettering}/>
    if section.line(selected) is some(chosen) {
      <clipPath id="underground">
        <rect y={surface} width={width} height={frame.bottom() - surface}/>
      </clipPath>
      <g clip-path="url(#underground)">
        <GapRings section={section} frame={frame} chosen={chosen}/>
      </g>
    }
    <Labels
      section={section}
      frame={frame}
      rows={@rows}
      lettering={@lettering}
      selected={selected}
      on.pick={on.pick(value)}
    />
    <Pipes section={section} frame={frame} found={found} on.pick={on.pick(value)}/>
    children()
  </svg>
}

// A small drawing with no words, for a list of streets.
pub view Thumbnail(section: Section, found: [Clash]) {
  live fitted = Frame(section)

  <svg class="drawing thumbnail" viewBox="0 0 {width} 480" aria-hidden="true">
    <Backdrop street={section.street} frame={Frame { ..@fitted, depth: thumbnail_depth }}/>
    <Trenches section={section} frame={@fitted} found={found} selected=""/>
    <Pipes section={section} frame={@fitted} found={found}/>
  </svg>
}

// Thumbnails are all one height, which this many meters of soil fill at any scale.
const thumbnail_depth = 25

view Trenches(section: Section, frame: Frame, found: [Clash], selected: Str) {
  for line in section.lines {
    <polygon
      class="trench {line.service.name} {line.plan.walls.name}"
      class.filled-in={line.is_laid()}
      class.selected={line.id == selected}
      class.uncovering={found.any(it => it.is_digging_fault_of(line.id))}
      class.crowded={found.any(it => it.problem is :open_together and it.has_line(line.id))}
      points={frame.outline(section.trench(line.plan))}
    />
  }
  for clash in found if clash.problem is :open_together key clash.id() {
    <GroundMark section={section} clash={clash} frame={frame}/>
  }
}

// Covers the ground that's left between two trenches, or else the stretch where they overlap.
view GroundMark(section: Section, clash: Clash, frame: Frame) {
  (a, b) = (section.trench(clash.line.plan), section.trench(clash.other.plan))

  <line
    class="open-together"
    x1={frame.x(min(a.x + a.half_top(), b.x + b.half_top()))}
    x2={frame.x(max(a.x - a.half_top(), b.x - b.half_top()))}
    y1={surface}
    y2={surface}
  />
}

view Pipes(section: Section, frame: Frame, found: [Clash], on.pick: Text) {
  for clash in found if clash.problem is :too_close key clash.id() {
    <GapMark clash={clash} frame={frame}/>
  }
  for line in section.lines {
    <Pipe
      line={line}
      frame={frame}
      is_marked={found.any(it => it.puts_at_risk(line.id))}
      on.click={on.pick(line.id)}
    />
  }
}

// A cable at its true size could be too small to see.
const least_radius = 4.5

view Pipe(line: Line, frame: Frame, is_marked: Bool, ...g) {
  circle = line.plan.circle()
  (x, y, radius) =
    (frame.x(circle.x), frame.y(circle.y), max(least_radius, frame.span(circle.radius)))

  <g
    class="pipe {line.service.name}"
    class.laid={line.is_laid()}
    class.marked={is_marked}
    role="presentation"
    ...
  >
    <circle class="halo" cx={x} cy={y} r={radius + 7.0}/>
    <circle class="bore" cx={x} cy={y} r={radius}/>
  </g>
}

view GapRings(section: Section, frame: Frame, chosen: Line) {
  for other in section.lines if other.id != chosen.id {
    circle = other.plan.circle()
    reach = circle.radius + ticks(section.required_gap(chosen, other))
    <circle
      class="gap-ring {other.service.name}"
      cx={frame.x(circle.x)}
      cy={frame.y(circle.y)}
      r={frame.span(reach)}
    />
  }
}

view GapMark(clash: Clash, frame: Frame) {
  (a, b) = (clash.line.plan.circle(), clash.other.plan.circle())

  <line class="too-close" x1={frame.x(a.x)} y1={frame.y(a.y)} x2={frame.x(b.x)} y2={frame.y(b.y)}/>
}

// The rows of labels are counted from the lowest.
fn label_top(row: Int, lettering: F64) -> F64 {
  surface - (30.0 + label_height * F64(row + 1)) * lettering
}

// Each line's tag and the width of its trench, in the sky above it. A crowded street takes several
// rows.
view Labels(
  section: Section,
  frame: Frame,
  rows: Int,
  lettering: F64,
  selected: Str,
  on.pick: Text,
) {
  live lines = section.lines.sorted_by(line => line.plan.position)
  live places =
    spread(@lines.map(line => frame.x(line.plan.circle().x)), label_width * lettering, rows)

  // These come first, so that none is drawn across a label.
  for at, line in @lines {
    (x, y) = (@places.get(at) else continue, label_top(at % rows - 1, lettering))
    circle = line.plan.circle()
    <path
      class="leader {line.service.name}"
      d="M{x} {y} V{label_top(-1, lettering)} L{frame.x(circle.x)} {surface - 12.0} V{frame.y(circle.y)}"
    />
  }
  for at, line in @lines {
    x = @places.get(at) else continue
    <g
      class="label {line.service.name}"
      class.selected={line.id == selected}
      transform="translate({x} {label_top(at % rows, lettering)}) scale({lettering})"
      role="button"
      tabindex="0"
      aria-label="Select {line.tag()}"
      on.keydown.enter={on.pick(line.id)}
      on.keydown.space.prevent={on.pick(line.id)}
      on.click={on.pick(line.id)}
    >
      <rect x="-19" width="38" height="22" rx="5"/>
      <text class="name" y="16">{line.tag()}</text>
      <text class="across" y="35">"{section.trench_size(line.plan).top} m wide"</text>
    </g>
  }
}

// The children are a hint about what can be done with the drawing.
pub view Legend(children: view()) {
  <ul class="legend">
    <Key label="Planned"><g class="pipe"><circle class="bore" cx="13" cy="10" r="5"/></g></Key>
    <Key label="Laid"><g class="pipe laid"><circle class="bore" cx="13" cy="10" r="5"/></g></Key>
    <Key label="Trench, with its width under the tag">
      <polygon class="trench" points="1,2 8,18 18,18 25,2"/>
    </Key>
    <Key label="Gap to keep"><circle class="gap-ring" cx="13" cy="10" r="9"/></Key>
    <Key label="Too close"><line class="too-close" x1="3" y1="10" x2="23" y2="10"/></Key>
    <Key label="Uncovers a line">
      <polygon class="trench uncovering" points="1,2 8,18 18,18 25,2"/>
    </Key>
    <Key label="Open together" length={60}>
      <polygon class="trench crowded" points="2,3 8,18 18,18 24,3"/>
      <polygon class="trench crowded" points="36,3 42,18 52,18 58,3"/>
      <line class="open-together" x1="26" y1="3" x2="34" y2="3"/>
    </Key>
    <li class="hint screen-only">children()</li>
  </ul>
}

view Key(label: Str, length: Int = 26, children: view()) {
  <li><svg viewBox="0 0 {length} 20" aria-hidden="true">children()</svg>{label}</li>
}
