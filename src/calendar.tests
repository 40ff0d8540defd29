// The rules on dates all rest on `today`, so this is their only tie to the clocks in Cairo.
import time

test "the day changes at midnight in Cairo, in winter and in summer time" {
  (midnight, before, after) = each(
    ("2027-03-01T22:00:00Z", "2027-03-01", "2027-03-02"),
    ("2027-07-01T21:00:00Z", "2027-07-01", "2027-07-02"),
    ("2027-12-31T22:00:00Z", "2027-12-31", "2028-01-01"),
    ("2060-07-01T21:00:00Z", "2060-07-01", "2060-07-02"),
  )
  moment = time.parse(midnight) else panic("that isn't a time")
  expect "{today(moment - 1ms)}" == before and "{today(moment)}" == after
}
