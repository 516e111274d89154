// A position is where one sequence of choices leaves the driver, on being ready to rest at a stop.
// The choices say what each rest counts as, and leave its length open: the network has a variable
// for the end of the rest at each stop, which is named by that stop's index.
import ./clock { Instant }
import ./debts { Source }
import ./driver { Rest }
import ./network { Network, Point, fixed }
import ./rules { Kind, Rules }
import ./tour { Tour }

pub data Cycle { since: Point, parts_taken: Size }

// Adding the tour's driving so far to a base gives the total for this week, or for two weeks. A
// base is a point, since it depends on the time of departure if the week turned during a leg.
pub data Week { number: Int, base: Point, two_week_base: Point }

// How many days have been extended in the week that ends at `until`. No later week has had any.
pub data ExtendedDays { count: Int, until: Instant }

pub fn ExtendedDays.in_week_of(self, at: Instant) -> Int {
  if at < @until { @count } else { 0 }
}

pub data Owed { source: Source, minutes: Int, due: Point }

pub data Position {
  before: Frozen<Position>? = none,
  rest: Rest = Rest {},  // what was chosen at the stop before, with no length yet
  network: Network,
  now: Point,
  continuous: Int,
  daily_driving: Int,
  is_day_extended: Bool,
  extended_days: ExtendedDays,
  break_parts_taken: Size,
  daily: Cycle,
  weekly: Cycle,
  reduced_rests: Int,
  debts: List<Owed>,
  week: Week?,          // none if the search has stopped counting weeks
  shortened: Int = 0,   // minutes that the tour's rests are shortened by, for ranking
  allowances: Int = 0,  // how many the tour has used, for ranking
  idle: Int = 0,        // what the rests have cost, for ranking
}

pub fn Position.at_start(tour: Tour) -> Position {
  driver = tour.opening.driver
  Position {
    network: Network(),
    now: fixed(driver.now),
    continuous: driver.totals.continuous,
    daily_driving: driver.totals.daily,
    is_day_extended: driver.is_day_extended,
    extended_days: ExtendedDays {
      count: driver.extended_days,
      until: tour.rules.weeks.end(driver.week),
    },
    break_parts_taken: driver.break_parts_taken,
    daily: Cycle { since: fixed(driver.daily.since), parts_taken: driver.daily.parts_taken },
    weekly: Cycle { since: fixed(driver.weekly.since), parts_taken: driver.weekly.parts_taken },
    reduced_rests: driver.reduced_rests,
    debts: driver.ledger.by_deadline().map(debt => {
      Owed { source: debt.source, minutes: debt.minutes, due: fixed(debt.due) }
    }),
    week: Week {
      number: driver.week,
      base: fixed(driver.totals.week),
      two_week_base: fixed(driver.totals.two_weeks()),
    },
  }
}

pub fn Position.cycle(self, kind: Kind) -> edit Cycle {
  match kind {
    :daily => @daily
    :weekly => @weekly
  }
}

// The points that margins are measured from: the origin, the present, and the two bases, which are
// better for being early. The origin stands in for the bases if weeks aren't being counted.
fn Position.anchors(self) -> [Point; 4] {
  [fixed(0), @now, @week?.base else fixed(0), @week?.two_week_base else fixed(0)]
}

// Returns the position that follows this one, with nothing chosen yet for the rest at this stop.
pub fn continued(position: Frozen<Position>, stop: Size) -> Position {
  var points: List<Point> = [position.daily.since, position.weekly.since]
  points.extend(position.anchors())
  for debt in position.debts { points.push(debt.due) }
  network = position.network.continued(points, stop)
  Position { ..position, before: position, rest: Rest {}, network }
}

// Plans are ranked by how little they shorten rests, then how few allowances they use, then how
// early they end, then how little they stop.
pub fn Position.rank(self) -> (Int, Int, Int, Int) {
  (@shortened, @allowances, @network.earliest(@now), @idle)
}

// All that matters about a position from here on. A larger margin is always at least as good.
pub data Outlook {
  week: Int?,
  break_parts_taken: Size,
  daily_driving: Int,
  has_choice_of_weeks: Bool,
  margins: List<Int>,
  debts: List<DebtOutlook>,
}

// `time_left` is the most by which the deadline can be after each of the position's anchors. It
// takes all four, since the deadline may be tied to any of them.
data DebtOutlook { minutes: Int, time_left: [Int; 4] }

fn DebtOutlook.is_no_worse_than(self, other: DebtOutlook) -> Bool {
  @minutes <= other.minutes and is_at_least(@time_left, other.time_left)
}

pub fn Position.outlook(self, rules: Rules, spends_allowances: Bool) -> Outlook {
  var margins: List<Int> = [-@continuous, -@daily_driving, -@shortened, -@allowances, -@idle]
  margins.extend([@daily.parts_taken, @weekly.parts_taken, -@reduced_rests])

  // A day that's already extended may have more driving left, at no cost, than a shorter one.
  margins.push(rules.driving.for_day(@is_day_extended) - @daily_driving)
  margins.push(-@extended_days.in_week_of(@network.earliest(@now)))

  // A rest that ended later, a later deadline or a lower base never rules a plan out. So the gaps
  // that would stop them from being worse are left out.
  anchors = @anchors()
  for point in [fixed(0), @now, @daily.since, @weekly.since] {
    for anchor in anchors { margins.push(@network.most(point, anchor)) }
  }

  debts = @debts.map(debt => {
    gaps = anchors.map(anchor => @network.most(debt.due, anchor))
    DebtOutlook { minutes: debt.minutes, time_left: [gaps[0], gaps[1], gaps[2], gaps[3]] }
  })

  Outlook {
    week: @week?.number,
    break_parts_taken: @break_parts_taken,
    daily_driving: @daily_driving,
    has_choice_of_weeks: spends_allowances and @has_choice_of_weeks(rules),
    margins,
    debts,
  }
}

// Says whether the day could yet be extended, and a week could end before it does.
fn Position.has_choice_of_weeks(self, rules: Rules) -> Bool {
  if @is_day_extended or not rules.driving.can_extend(0) { return false }
  week_end = rules.weeks.end(rules.weeks.containing(@network.earliest(@now)))
  @network.latest(@daily.since.plus(rules.daily_rest.window(0))) > week_end
}

// Says whether every way of finishing the tour from the other position works from this one too.
// Having taken more of a break isn't always better, since it changes what the next stop counts as.
pub fn Outlook.covers(self, other: Outlook) -> Bool {
  if @week != other.week or @break_parts_taken != other.break_parts_taken { return false }

  // With less driving, a day passes `daily` later, which may use up one of next week's extensions.
  if other.has_choice_of_weeks and @daily_driving != other.daily_driving { return false }
  if @debts.size > other.debts.size or not is_at_least(@margins, other.margins) { return false }

  // Each debt needs one of its own in the other list that's at least as large and as urgent.
  var rest = other.debts[..]
  for debt in @debts {
    match_at = rest.find_where(theirs => debt.is_no_worse_than(theirs)) else return false
    rest = rest[match_at + 1..]
  }

  true
}

fn is_at_least(margins: [Int], others: [Int]) -> Bool {
  for index, margin in margins {
    if margin < others[index] { return false }
  }

  true
}

// Where the last break and rests were taken, whatever they cost.
pub type Pattern = [Int; 7]

pub fn Position.pattern(self) -> Pattern {
  [
    @week?.number else 0,
    @continuous,
    @break_parts_taken,
    @daily.since.variable,
    @daily.parts_taken,
    @weekly.since.variable,
    @weekly.parts_taken,
  ]
}

// Guesses how far behind the driver is: the earliest time now, plus what's owed and a share of each
// coming rest. This only decides which positions are dropped when there are too many.
pub fn Position.lateness(self, rules: Rules) -> Int {
  driving = rules.driving
  daily = max(
    share(rules.daily_rest.minimum, @daily_driving, driving.daily),
    @window_share(rules, :daily),
  )
  @network.earliest(@now)
    + share(rules.breaks.minimum, @continuous, driving.continuous)
    + daily
    + @shortened
    + @debts.sum(debt => debt.minutes)
    + @window_share(rules, :weekly)
}

fn Position.window_share(self, rules: Rules, kind: Kind) -> Int {
  rule = rules.rest(kind)
  elapsed = -@network.most(@cycle(kind).since, @now)
  share(rule.minimum, elapsed, rule.window(rule.minimum))
}

fn share(rest: Int, used: Int, limit: Int) -> Int {
  if used >= limit { rest } else { rest * used / limit }
}
