// The leg after a rest, and the ways in which the ends of weeks can fall around it.
part of moves

// After two whole weeks off nothing is left of any total, and a third lets a leg fall anywhere in a
// week. So waiting longer than this only helps to meet a fixed departure.
const most_useful_weeks_off = 3

fn Moves.travel(edit self, tour: Tour, take position: Position, edit budget: Budget) {
  limits = tour.rules.driving
  next = tour.stops[@context.at + 1]
  sets_off = @rest_end().plus(tour.stops[@context.at].work_before_leaving)
  position.now = sets_off.plus(next.drive + next.work_on_arrival)
  position.continuous += next.drive
  position.daily_driving += next.drive
  if not @check(position.continuous <= limits.continuous, :rule(:continuous_driving)) { return }

  // The daily limit is named first, but it's the rests that say whether a new week is within reach.
  late_rest = keep_time_to_rest(tour, edit position)
  if not @can_keep_daily_limit(tour, position, sets_off) { return }
  if late_rest is some(kind) { return @obstacles.push_unique(:rule(:rest_in_time(kind))) }
  if not @can_still_repay(tour, edit position) { return }

  // If there's no end to the weeks that this could wait for, a lenient search stops counting them.
  is_endless = position.network.latest(sets_off) == unbounded
  if @settings.ignores_weeks or (@settings.mode is :lenient and is_endless) { position.week = none }

  if position.week is none {
    if @fits_in_two_weeks(tour, next.drive) {
      @found.append(@extend_day(tour, position, sets_off, edit budget))
    }

    return
  }

  driven = @context.driven + next.drive
  var departures = List<Position>()
  for waited in take @turn_weeks(tour, position, sets_off, :waiting, edit budget) {
    departures.append(@extend_day(tour, waited, sets_off, edit budget))
  }

  for leaving in take departures {
    last_minute = sets_off.plus(next.drive - 1)
    var arrivals = @turn_weeks(tour, leaving, last_minute, :driving(sets_off), edit budget)
    for edit arriving in arrivals {
      if not @keep_weekly_limits(tour, edit arriving, fixed(-driven)) { continue }
      @found.append(@turn_weeks(tour, arriving, arriving.now, :arrived(driven), edit budget))
    }
  }
}

// Drops the times from which the next daily or weekly rest is bound to be late. If that would be
// all of them, it returns the kind of that rest.
fn keep_time_to_rest(tour: Tour, edit position: Position) -> Kind? {
  for kind in Kind.all {
    window = widest_window(tour, kind, position.reduced_rests)
    is_in_time = position.network.order(position.now, position.cycle(kind).since.plus(window))
    if not is_in_time { return kind }
  }

  none
}

// Returns the longest that the next whole rest can be put off, whatever is taken before it.
fn widest_window(tour: Tour, kind: Kind, reduced_rests: Int) -> Int {
  rule = tour.rules.rest(kind)
  window = rule.widest_window(rule.most_parts(), reduced_rests)
  if reduced_rests == 0 { return window }

  // A weekly rest that isn't a daily one could come first, and make a reduced rest possible again.
  weekly = tour.rules.weekly_rest
  renewed = rule.widest_window(rule.most_parts(), reduced_rests: 0)
  max(window, renewed - weekly.least_need(weekly.most_parts(), reduced_rests))
}

// Tests what the weekly limits say about one leg, whichever weeks it's in.
fn Moves.fits_in_two_weeks(edit self, tour: Tour, drive: Int) -> Bool {
  limits = tour.rules.driving
  drive > weeks.shortest_week
    or (@check(drive <= 2 * limits.weekly, :rule(:weekly_driving))
      and @check(drive <= limits.two_weeks, :rule(:two_week_driving)))
}

// What the driver is doing when a week ends. The cases hold the departure, and the tour's driving.
type Phase = waiting | driving(Point) | arrived(Int)

// Returns a position for each week that `point` can be in.
fn Moves.turn_weeks(
  edit self,
  tour: Tour,
  take position: Position,
  point: Point,
  phase: Phase,
  edit budget: Budget,
) -> List<Position> {
  weeks = tour.rules.weeks
  var placed = List<Position>()
  loop {
    budget.spend(steps_for_a_move)
    week = position.week else panic("weeks are being counted")
    end = weeks.end(week.number)
    if position.network.latest(point) < end {
      placed.push(position)
      return placed
    }

    var within = copy position
    if within.network.order(point.plus(1), fixed(end)) { placed.push(within) }
    if not position.network.order(fixed(end), point) { panic("the point can be after the week") }
    if phase is :waiting and @has_waited_enough(placed.size) { return placed }

    base = match phase {
      :waiting => fixed(-@context.driven)
      :driving(sets_off) => sets_off.plus(-end - @context.driven)
      :arrived(driven) => fixed(-driven)
    }

    if phase is :driving(_) and not @keep_weekly_limits(tour, edit position, base) { return placed }
    position.week = Week { number: week.number + 1, base, two_week_base: week.base }
  }
}

fn Moves.has_waited_enough(edit self, weeks_tried: Size) -> Bool {
  if @settings.mode is :lenient or @context.has_departure_ahead { return false }
  if weeks_tried <= most_useful_weeks_off { return false }
  @omitted.weeks = true
  true
}

// `base` is the one that a week would have if it began now, which is minus the tour's driving.
fn Moves.keep_weekly_limits(edit self, tour: Tour, edit position: Position, base: Point) -> Bool {
  limits = tour.rules.driving
  week = position.week else panic("weeks are being counted")
  edit network = position.network
  @check(network.order(week.base, base.plus(limits.weekly)), :rule(:weekly_driving))
    and @check(
      network.order(week.two_week_base, base.plus(limits.two_weeks)),
      :rule(:two_week_driving),
    )
}
