// When night falls, by the clocks where the class is.
import tzdata

pub type TimeZone = Text
  where it.size <= 64 and tzdata.load(it) is not none, "must be a time zone, such as Europe/Paris"

pub fn after(now: Moment, time_zone: TimeZone) -> Moment {
  clocks = tzdata.load(time_zone) else panic("a TimeZone can be loaded")
  tomorrow = clocks.to_local(now).date.plus_days(1) else panic("the year is before 10000")
  clocks.start_of_day(tomorrow)
}
