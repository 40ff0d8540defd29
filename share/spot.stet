// A place across a street. The left boundary may move while a form is open, or kept on a device, or
// on its way, so a position has to say where it was measured from. A street's "gain" is how far
// that boundary has moved out since the street was added.
import format
import json { Json }
import ./measures { Meters }

pub type Spot =
  | measured(Measurement)
  | bare(Meters)  // Only an old page sends this. src/bare_numbers.stet deals with it.

// `left_gain` is the street's gain back when this was measured, and is unpacked as `gain_then`. The
// record and its fields' names have to stay, since the server compares those with an open tab's,
// and refuses its saves as out of date if they differ.
pub data Measurement { position: Meters, left_gain: Meters }

pub fn Spot.new(position: Meters, gain_then: Meters) -> Spot {
  :measured(Measurement { position, left_gain: gain_then })
}

// Its position from where the boundary now is. That's none for a bare number, and for one that's
// too far to count.
pub fn Spot.position_after(self, gain_now: Meters) -> Meters? {
  :measured(Measurement { position, left_gain: gain_then }) = self else return none
  position.checked_add(try gain_now.checked_sub(gain_then))
}

// Whether it's known to be the same ground as a position from where the boundary now is.
pub spec fn Spot.is_at(self, position_now: Meters, gain_now: Meters) -> Bool {
  match self {
    :measured(Measurement { position, left_gain: gain_then }) =>
      position.units - gain_then.units == position_now.units - gain_now.units
    :bare(position) => position == position_now and gain_now == 0
  }
}

// ## As text

// As in "8.00 (+2.00 on the left)".
fn Measurement.with_boundary(self) -> Text {
  Measurement { position, left_gain: gain_then } = self
  "{position} ({if gain_then >= 0 { "+" } else { "" }}{gain_then} on the left)"
}

fn read_with_boundary(text: Str) -> Spot? {
  (position, some(rest)) = text.cut_text(" (") else return none
  gain_then = try rest.strip_suffix(" on the left)")
  Spot(try Meters.read(position), try Meters.read(gain_then))
}

// In a form. A form takes a text whole, so it never joins one person's position to another's
// boundary. It quotes this when it asks whose position to keep, and keeps it on the device.
//
// A form always knows its boundary, and leaves out only the first one. Forms that are already kept
// were written that way, so that can't change.
pub Spot is Shown, FromText {
  fn text(self) -> Text {
    match self {
      :measured(Measurement { position, left_gain: 0 }) | :bare(position) => "{position}"
      :measured(measurement) => measurement.with_boundary()
    }
  }

  fn read(text: Str) -> Spot? {
    position = Meters.read(text) else return read_with_boundary(text)
    Spot(position, 0)
  }
}

// In a call. The server can't tell who wrote a number by itself, so the page names even the first
// boundary, and a number without one is bare.
pub Spot is Json {
  fn put_to(self, edit out: json.Out, _: format.Levels) {
    match self {
      :measured(measurement) => out.put_text(measurement.with_boundary())
      :bare(position) => out.put_text("{position}")
    }
  }

  fn get_from<I: format.Reader of json.In>(edit input: I, _: format.Levels) -> Spot? {
    input.read_or_unfit(read_in_call(try input.digits()), "must be a position")
  }
}

fn read_in_call(text: Str) -> Spot? {
  position = Meters.read(text) else return read_with_boundary(text)
  :bare(position)
}
