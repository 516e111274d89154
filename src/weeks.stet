// The weeks that driving is totaled over. They begin by a local clock, so a week with a clock
// change in it is longer or shorter than the others.
import ./clock { Instant, WallTime, Zone, day }

const week_length = 7 * day

// No week is this short, since an offset is less than a day either way.
pub const shortest_week = 5 * day

pub table Weekday | days_from_monday: Int {
  monday          | 0
  tuesday         | 1
  wednesday       | 2
  thursday        | 3
  friday          | 4
  saturday        | 5
  sunday          | 6
}

// Weeks are numbered, and week 0 begins when the zone's clocks reach `first`.
pub data Weeks { zone: Zone, first: WallTime }

pub fn Weeks.new(take zone: Zone, weekday: Weekday, minutes_after_midnight: Int) -> Weeks {
  // 1970 began on a Thursday.
  Weeks { zone, first: (weekday.days_from_monday - 3) * day + minutes_after_midnight }
}

// If the clocks skip the time at which weeks begin, this is the moment that they jump. If they
// show it twice, it's the first.
pub fn Weeks.start(self, week: Int) -> Instant { @zone.first_reaches(@first + week * week_length) }

pub fn Weeks.end(self, week: Int) -> Instant { @start(week + 1) }

pub fn Weeks.containing(self, at: Instant) -> Int {
  // Every minute is in a week, so no driving falls between two of them.
  claim @start(result) <= at < @end(result)

  var week = (at - @first).floor_div(week_length)
  while @start(week) > at { week -= 1 }
  while @end(week) <= at { week += 1 }

  week
}
