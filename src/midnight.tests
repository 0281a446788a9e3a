import time
import ./helpers { moment }

test "night falls at the next local midnight" {
  expect after(moment("2027-03-01T09:00:00Z"), "UTC") == moment("2027-03-02T00:00:00Z")
  expect after(moment("2027-03-02T00:00:00Z"), "UTC") == moment("2027-03-03T00:00:00Z")
  expect after(moment("2027-03-01T03:00:00Z"), "America/New_York") == moment("2027-03-01T05:00:00Z")

  // The clocks go forward on this day, so it has 23 hours.
  expect after(moment("2027-03-14T05:00:00Z"), "America/New_York") == moment("2027-03-15T04:00:00Z")
}

// The last three move their clocks at midnight, which is then skipped or comes twice.
test "each day of a year has one night" {
  time_zone: TimeZone =
    each("Pacific/Auckland", "America/Santiago", "America/Havana", "Asia/Beirut")
  clocks = tzdata.load(time_zone) else panic("the zone exists")
  var night = after(moment("2027-01-01T12:00:00Z"), time_zone)
  for _ in 0..365 {
    next = after(night, time_zone)
    expect time.days_between(clocks.to_local(night).date, clocks.to_local(next).date) == 1
    expect 23h <= next - night <= 25h
    night = next
  }
}
