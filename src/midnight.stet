// When night falls, by the clocks where the class is.
import tzdata

pub type TimeZone = Text
  where it.size <= 64 and tzdata.load(it) is not none, "must be a time zone, such as Europe/Paris"

pub fn after(now: Moment, time_zone: TimeZone) -> Moment {
  // It's the first moment of a later date, so no date is passed over or has two nights.
  claim if tzdata.load(time_zone) is some(local) and 0 < local.to_local(now).date.year < 9998 {
    today = local.to_local(now).date
    today.is_before(local.to_local(result).date) and every earlier: Moment {
      if earlier < result { not today.is_before(local.to_local(earlier).date) }
    }
  }

  clocks = tzdata.load(time_zone) else panic("a TimeZone can be loaded")
  tomorrow = clocks.to_local(now).date.plus_days(1) else panic("the year is before 10000")
  clocks.start_of_day(tomorrow)
}
