// Day numbers, in words.
import locale
import time { Date }

pub fn written(day: Int) -> Text { locale.date(Date.from_day_number(day)) }
