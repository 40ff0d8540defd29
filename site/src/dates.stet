// Day numbers, in words.
import locale
import time { Date }
import ../../share/days { Days }

pub fn written(day: Int) -> Text { locale.date(Date.from_day_number(day)) }

// Such as "on 11 Mar 2027", or "from 14 Mar 2027 to 18 Mar 2027".
pub fn during(days: Days) -> Text {
  if days.first == days.last { return "on {written(days.last)}" }
  "from {written(days.first)} to {written(days.last)}"
}
