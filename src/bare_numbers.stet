// Calls from a page that's older than boundaries that move. It sends a position as a bare number,
// which doesn't say where the left boundary was. That's taken to be where it began, and is refused
// while it's anywhere else.
import calls { Edit }
import ../share/line { Plan }
import ../share/measures { Meters }
import ../share/sketch { Sketch }
import ../share/spot { Spot }

// The sketch as today's page would have sent it.
pub fn with_boundary(sketch: Sketch, gain_now: Meters) -> Sketch {
  :bare(position) = sketch.position else return sketch
  check_boundary_is_first(gain_now)
  Sketch { ..sketch, position: Spot(position, 0) }
}

// A saved plan as the page that sent this edit would hold it. An old page's edit can only be
// compared with a bare number, and that's all that it can read in a reply.
pub fn as_sender_holds(plan: Plan, gain_now: Meters, change: Edit<Sketch>) -> Sketch {
  sketch = Sketch(plan, gain_now)
  if change.stand_in().was.position is not :bare(_) { return sketch }
  check_boundary_is_first(gain_now)
  Sketch { ..sketch, position: :bare(plan.position) }
}

fn check_boundary_is_first(gain_now: Meters) {
  if gain_now != 0 {
    fail calls.invalid(
      "This street's left boundary has moved. Reload the page, and check the position."
    )
  }
}
