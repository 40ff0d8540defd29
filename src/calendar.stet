// The town goes by the date in Cairo, wherever the server or an engineer's device may be.
import time { Date }
import tzdata

pub fn today(now: Moment) -> Date {
  cairo = tzdata.load("Africa/Cairo") else panic("the built-in time zones include Cairo")
  cairo.to_local(now).date
}
