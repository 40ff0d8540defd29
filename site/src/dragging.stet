// A drawing in which one line can be moved, by the pointer or by the arrow keys.
import extra/zoomable { Zoomable }
import ../../share/clashes { Clash }
import ../../share/line { Line, Plan }
import ../../share/measures { Meters, ticks }
import ../../share/section { Section }
import ../../share/sketch { Sketch, dragged }
import ./drawing { Drawing }
import ./frame { Frame, width }

const step: Meters = 0.05

// How things were when a drag began. The frame is kept, since a deeper trench would otherwise
// change the scale under the pointer.
data Grip { frame: Frame, section: Section, plan: Plan, x: F64, y: F64 }

pub view MovableDrawing(section: Section, line: Line, found: [Clash], on.move: Sketch) {
  var grip: Grip? = none
  live preview = section.with_line(line)

  // A frame from before the left boundary moved would draw every line out of place.
  live shown = match @grip {
    some(held) if held.section.left_gain == section.left_gain => held.frame
    else => Frame(@preview)
  }

  fn follow(event: PointerEvent) {
    held = @grip else return
    step_in_pixels = held.frame.span(ticks(step)) * event.width / width
    right = ((event.client_x - held.x) / step_in_pixels).round().to_int_clamped(-10_000, 10_000)
    down = ((event.client_y - held.y) / step_in_pixels).round().to_int_clamped(-10_000, 10_000)
    on.move(dragged(held.plan, held.section, section, step * right, step * down))
  }

  fn nudge(event: KeyEvent) {
    (right, down) = direction(event.key) else return
    event.prevent_default()
    event.stop_propagation()
    nudged = line.plan.moved_in(section.street, step * right, step * down)
    on.move(Sketch(nudged, section.left_gain))
  }

  <Zoomable label="Drawing">
    <Drawing
      section={@preview}
      frame={@shown}
      found={found}
      selected={line.id}
      style.touch-action="none"
      on.pointermove={follow(event)}
      on.pointerup={@grip = none}
      on.pointercancel={@grip = none}
    >
      circle = line.plan.circle()
      <g
        class="handle"
        transform="translate({@shown.x(circle.x)} {@shown.y(circle.y)})"
        role="button"
        tabindex="0"
        aria-label="Drag {line.tag()}, or move it with the arrow keys"
        on.keydown={nudge(event)}
        on.pointermove={}
        on.pointerdown={
          event.stop_propagation()
          @grip = Grip {
            frame: @shown,
            section,
            plan: line.plan,
            x: event.client_x,
            y: event.client_y,
          }
        }
      >
        <circle r="36"/>
        <path d="M0-33l6 8h-12zM0 33l6-8h-12zM-33 0l8 6v-12zM33 0l-8 6v-12z"/>
      </g>
    </Drawing>
  </Zoomable>
}

table direction(key: Str) -> (Int, Int)? {
  "ArrowLeft"  => (-1, 0)
  "ArrowRight" => (1, 0)
  "ArrowUp"    => (0, -1)
  "ArrowDown"  => (0, 1)
  else         => none
}
