// The limit on daily driving, which depends on the week in which a day passes `daily`.
part of moves

// Returns the day's first minute over `daily`, if that's in the leg that has just been added.
fn Moves.first_minute_over(self, tour: Tour, position: Position, sets_off: Point) -> Point? {
  drive = tour.stops[@context.at + 1].drive
  excess = position.daily_driving - tour.rules.driving.daily
  if 0 < excess <= drive { sets_off.plus(drive - excess) } else { none }
}

// Says whether there's any time at which the leg keeps the limit. Its time is still open, so it may
// pass `daily` in a week with no extended day left if it's early, and in a new one if it's late.
fn Moves.can_keep_daily_limit(edit self, tour: Tour, position: Position, sets_off: Point) -> Bool {
  limits = tour.rules.driving
  var is_extended_if_early = position.is_day_extended
  var is_extended_if_late = position.is_day_extended
  if @first_minute_over(tour, position, sets_off) is some(minute) {
    taken = position.extended_days
    is_extended_if_early = limits.can_extend(taken.in_week_of(position.network.earliest(minute)))
    is_extended_if_late = limits.can_extend(taken.in_week_of(position.network.latest(minute)))
  }

  // Late is never worse, so it decides. If it fails, the limit at each time was in the way.
  if position.daily_driving <= limits.for_day(is_extended_if_late) { return true }
  @obstacles.push_unique(:rule(daily_limit(is_extended_if_early)))
  @obstacles.push_unique(:rule(daily_limit(is_extended_if_late)))
  false
}

// If the leg passes `daily`, this returns a position for each week that can be charged for it.
fn Moves.extend_day(
  edit self,
  tour: Tour,
  take position: Position,
  sets_off: Point,
  edit budget: Budget,
) -> List<Position> {
  minute = @first_minute_over(tour, position, sets_off) else return [position]
  if not @spend_allowance(edit position) { return [] }
  position.is_day_extended = true
  placed: List<Position> = if position.week is none {
    [position]
  } else {
    @turn_weeks(tour, position, minute, :driving(sets_off), edit budget)
  }

  var extended = List<Position>()
  for each_week in take placed {
    if @charged(tour, each_week, minute) is some(next) { extended.push(next) }
  }

  extended
}

// Returns none if the minute's week has no extended day left.
fn Moves.charged(edit self, tour: Tour, take position: Position, minute: Point) -> Position? {
  weeks = tour.rules.weeks
  earliest = position.network.earliest(minute)
  until = weeks.end(weeks.containing(earliest))

  // Only a search that has stopped counting weeks can be unsure which it is, and that's lenient.
  if position.network.latest(minute) >= until { return position }
  taken = position.extended_days.in_week_of(earliest)
  if not @check(tour.rules.driving.can_extend(taken), :rule(:daily_driving)) { return none }
  position.extended_days = ExtendedDays { count: taken + 1, until }
  position
}
