// The field for a line's position, which follows the street's left boundary.
import editing { Draft }
import ../../share/line { Position }
import ../../share/measures { Meters }
import ../../share/spot { Spot }
import ./layout { MeasureField }

// Shows the spot from where the boundary now is, wherever that was when the spot was chosen.
pub view PositionField(edit spot: Draft<Spot>, left_gain: Meters) {
  live position = @spot.value()?.position_after(left_gain)

  // The input is tied to this, so that it reads a number as the form's other fields do.
  var typed = Draft<Meters>.blank()

  task follow_spot {
    restart on @position, @spot

    wanted = @position else return editing.enter(edit @typed, @spot.text())
    if @typed.value() != wanted { @typed.set(wanted) }
  }

  <MeasureField
    label="Position"
    hint="Left boundary to center"
    value={edit @typed}
    form-part={edit @spot}
    form-problem={problem_with(@position)}
    on.input={
      if @typed.value() is some(position) {
        @spot.set(Spot(position, left_gain))
      } else {
        editing.enter_invalid(edit @spot, @typed.text())
      }
    }
  />
}

fn problem_with(typed: Meters?) -> Text? {
  number = typed else return "Enter a plain number such as 1.50, with at most 2 decimal places."
  if Position.of(number) is none { "Enter a position inside the street." } else { none }
}
