// The weeks that driving is totaled over. They begin by a local clock, so a week with a clock
// change in it is longer or shorter than the others.
import ./clock { Instant, WallTime, Zone, day }

const week_length = 7 * day

// No week is this short, since an offset is less than a day either way.
pub const shortest_week = 5 * day

pub table Weekday | days_from_monday: Int {
  monday          | 0
  tuesday         | 1
  wednesday       | 2
  thursday        | 3
  friday          | 4
  saturday        | 5
  sunday          | 6
}

// Weeks are numbered, and week 0 begins when the zone's clocks reach `first`.
pub data Weeks { zone: Zone, first: WallTime }

pub fn Weeks.new(take zone: Zone, weekday: Weekday, minutes_after_midnight: Int) -> Weeks {
  // 1970 began on a Thursday.
  Weeks { zone, first: (weekday.days_from_monday - 3) * day + minutes_after_midnight }
}

// For claims: when a week begins.
pub spec fn week_start(weeks: Weeks, week: Int) -> Int {
  opaque

  // A week is less than a day from where it would be in UTC, so weeks come in order.
  claim -day < result - (weeks.first + week * week_length) < day

  wall = weeks.first + week * week_length
  clock.watched_until(weeks.zone, wall, wall - day)
}

// For claims: the week that a minute is in.
pub spec fn week_of(weeks: Weeks, at: Int) -> Int {
  opaque

  claim week_start(weeks, result) <= at < week_start(weeks, result + 1)

  near = (at - weeks.first).floor_div(week_length)
  if at < week_start(weeks, near) { return near - 1 }
  if at < week_start(weeks, near + 1) { near } else { near + 1 }
}

// If the clocks skip the time at which weeks begin, this is the moment that they jump. If they
// show it twice, it's the first.
pub fn Weeks.start(self, week: Int) -> Instant {
  claim result == week_start(self, week)

  @zone.first_reaches(@first + week * week_length)
}

pub fn Weeks.end(self, week: Int) -> Instant { @start(week + 1) }

pub fn Weeks.containing(self, at: Instant) -> Int {
  // Every minute is in a week, so no driving falls between two of them.
  claim week_start(self, result) <= at < week_start(self, result + 1)
  claim result == week_of(self, at)

  var week = (at - @first).floor_div(week_length)
  while @start(week) > at {
    decreases @first + week * week_length + day - at

    week -= 1
  }

  while @end(week) <= at {
    decreases at - @first - week * week_length

    week += 1
  }

  week
}
