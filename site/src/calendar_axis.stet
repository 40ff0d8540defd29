// Where days go across a timetable's chart.
import ../../share/days { Days }

// Few enough that each has room for its date on a phone.
const most_columns = 6

// The columns begin on the day number `first`, and each is `step` days wide.
pub data Axis { first: Int, step: Int, columns: Int }

// A column is one day if they all fit, and otherwise whole weeks.
pub fn Axis.new(shown: Days) -> Axis {
  count = shown.last - shown.first + 1
  step = if count <= most_columns { 1 } else { 7 * count.ceil_div(7 * most_columns) }
  Axis { first: shown.first, step, columns: count.ceil_div(step) }
}

pub fn Axis.column_start(self, column: Int) -> Int { @first + column * @step }

// These two are percentages of the chart's width.
pub fn Axis.left(self, day: Int) -> F64 { @width(day - @first) }
pub fn Axis.width(self, day_count: Int) -> F64 { 100.0 * F64(day_count) / F64(@step * @columns) }

expect Axis(Days { first: 5, last: 5 }) == Axis { first: 5, step: 1, columns: 1 }
expect Axis(Days { first: 1, last: 42 }) == Axis { first: 1, step: 7, columns: 6 }
expect Axis(Days { first: 1, last: 43 }) == Axis { first: 1, step: 14, columns: 4 }
