// The town goes by the date in Cairo, wherever the server or an engineer's device may be.
import time { Date }
import tzdata
import zone

pub fn today(now: Moment) -> Date {
  cairo = tzdata.load("Africa/Cairo") else panic("the built-in time zones include Cairo")
  cairo.to_local(now).date
}

pub fn written(day: Date) -> Text { zone.format("%-d %b %Y", day.start_of_day()) }
