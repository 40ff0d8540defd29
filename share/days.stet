// A run of calendar days, including both ends. They're day numbers and not Dates, so that counting
// back or on can't fall off the calendar.
pub data Days { first: Int, last: Int }

pub fn Days.is_empty(self) -> Bool { @last < @first }

pub fn Days.shared_with(self, other: Days) -> Days {
  Days { first: max(@first, other.first), last: min(@last, other.last) }
}
