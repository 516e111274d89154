// Makes small random tours, in which every rule is close enough to matter.
import random { Rng }
import ./clock { Change, Zone }
import ./clock_model { week }
import ./debts { Debt }
import ./history { Activity, History, Period }
import ./history_model { Past }
import ./marks { Mark }
import ./rules {
  Allowance, BreakRule, Deadline, DrivingLimits, Kind, Level, Parts, RestRule, Role, Rules,
  Shortening,
}
import ./timetable { Plan }
import ./tour { QuietHours, Stop, Tour }
import ./weeks { Weeks }

// A plain world has one zone, whose clocks never change, and its history is some driving and then a
// rest. In a varied one, the stops are in three zones, whose clocks change during the tour, often
// just as a week begins. Its history is longer, and has rests that are marked, short or late.
// One with allowances is a varied one whose rules may also have those.
pub type Variety = plain | varied | with_allowances

// Takes plain and varied worlds in turn, unless they have to have allowances.
pub fn variety_for(seed: Int, has_allowances: Bool) -> Variety {
  if has_allowances { :with_allowances } else { Variety.all[seed % 2] }
}

// Every length in the tour is a multiple of `unit`. `past` is how the model judges the history.
pub data World { tour: Tour, history: History, past: Past, unit: Int }

fn assembled(
  take rules: Rules,
  take zones: List<Zone>,
  take history: History,
  take stops: List<Stop>,
  unit: Int,
) -> World {
  World {
    tour: Tour { rules, zones, opening: history.replay(rules), stops },
    history,
    past: history_model.judge(rules, history),
    unit,
  }
}

// With a unit of a minute, a week ends during the tour. With one of many hours, several do.
pub fn world(seed: Int, unit: Int, variety: Variety = :plain) -> World {
  var dice = Dice { rng: random.new(seed), unit }
  zones: List<Zone> = match variety {
    :plain => [Zone { name: "UTC", offset: 0 }]
    :varied | :with_allowances => ["East", "West", "North"].map(name => dice.zone(name))
  }

  var rules = Rules {
    driving: DrivingLimits {
      continuous: dice.length(3, 5),
      daily: dice.length(3, 8),
      weekly: dice.length(3, 12),
      two_weeks: dice.length(6, 18),
    },
    weeks: if variety is :plain { Weeks { zone: zones[0], first: 0 } } else { dice.weeks(zones) },
    breaks: BreakRule { minimum: dice.length(2, 3), split: dice.split(2) },
    daily_rest: dice.rest_rule(3, 4),
    weekly_rest: dice.rest_rule(5, 8),
    repayment_after: dice.length(0, 4),
  }

  if variety is :with_allowances { dice.add_allowances(edit rules) }
  history = if variety is :plain { dice.history() } else { dice.accepted_history(rules) }
  var stops = dice.stops(history.periods.last()?.until else history.from)
  for edit stop in stops { stop.zone = dice.rng.below(zones.size) }
  assembled(rules, zones, history, stops, unit)
}

// A plain world whose driver has to set off at once, with a debt that's soon due. Most of its stops
// only allow breaks.
pub fn short_of_beds(seed: Int) -> World {
  plain = world(seed, 1)
  start = plain.tour.start()
  var dice = Dice { rng: random.new(seed + 1), unit: 1 }, stops = copy plain.tour.stops
  stops[0].depart = start + stops[0].work_before_leaving
  for at in 1..stops.size - 1 {
    if dice.one_in(2) { stops[at].allows = :only_break }
  }

  debt = Debt { source: :listed(0), minutes: dice.length(1, 3), due: start + dice.length(6, 20) }
  history = History { from: start, debts: [debt] }
  assembled(plain.tour.rules, plain.tour.zones, history, stops, unit: 1)
}

// A hurried tour of several short days, during which a week ends. The daily limit and the nights
// are all that's tight, and no rest can be shortened.
pub fn short_of_allowances(seed: Int, unit: Int = 1) -> World {
  var dice = Dice { rng: random.new(seed), unit }
  zone = Zone { name: "UTC", offset: 0 }
  var rules = Rules {
    driving: DrivingLimits { continuous: 99, daily: 5, weekly: 99, two_weeks: 99 },
    weeks: Weeks { zone, first: 0 },
    breaks: BreakRule { minimum: 1 },
    daily_rest: RestRule { ..dice.rest_rule(2, 7), shorten: none },
    weekly_rest: RestRule { ..dice.rest_rule(3, 14), shorten: none },
  }

  dice.add_allowances(edit rules)
  history = History { from: -dice.length(0, 20) }
  var stops: List<Stop> = [Stop { place: "Town 0", allows: :weekly, depart: history.from }]
  var now = history.from
  for at in 1..=dice.length(4, 8) {
    allows = [Level.only_break, :daily, :daily, :weekly][dice.rng.below(4)]
    drive = dice.length(1, 3)
    now += drive + dice.length(0, 3)
    stops.push(Stop {
      place: "Town {at}",
      drive,
      allows,
      depart: if dice.one_in(5) { now } else { none },
    })
  }

  stops.push(Stop { place: "Town {stops.size}", drive: 1, allows: :weekly, arrive_by: now + 1 })
  assembled(rules, [zone], history, stops, unit)
}

// A tour of up to a fortnight with few fixed times, during which a week usually ends. Its rules are
// like the European ones, with a minute for each of their hours.
pub fn with_few_fixed_times(seed: Int) -> World {
  var dice = Dice { rng: random.new(seed), unit: 1 }
  zone = Zone { name: "UTC", offset: 0 }
  var rules = Rules {
    driving: DrivingLimits { continuous: 5, daily: 9, weekly: dice.length(12, 40), two_weeks: 90 },
    weeks: Weeks { zone, first: 0 },
    breaks: BreakRule { minimum: 3, split: if dice.one_in(2) { [1, 2] } else { [] } },
    daily_rest: RestRule { minimum: 11, finish_within: 28, split: [4, 9] },
    weekly_rest: RestRule { minimum: 45, start_within: dice.length(40, 144) },
  }

  rules.weekly_rest.shorten = Shortening { to: 24, repay_by: :minutes_after(dice.length(60, 500)) }
  if dice.one_in(3) {
    rules.daily_rest.shorten = Shortening { to: 7, repay_by: :minutes_after(dice.length(30, 200)) }
  }

  if dice.one_in(2) {
    rules.driving.extend = Allowance { to: 11, times: 2 }
    rules.daily_rest.reduce = Allowance { to: 9, times: 3 }
  }

  history = History { from: -dice.length(0, 100) }
  stops = dice.loose_stops(history.from)
  assembled(rules, [zone], history, stops, unit: 1)
}

// A world with allowances, and with quiet hours that end during the tour in the zone of most stops.
// With a unit of an hour or more, several nights may end in them.
pub fn with_quiet_hours(seed: Int, unit: Int) -> World {
  var dice = Dice { rng: random.new(seed + 1), unit }
  var made = if dice.one_in(2) {
    world(seed, unit, :with_allowances)
  } else {
    short_of_allowances(seed, unit)
  }

  home = made.tour.stops[0].zone
  for edit stop in made.tour.stops {
    if not dice.one_in(4) { stop.zone = home }
    if dice.one_in(2) { stop.arrive_by = none }
  }

  morning = made.tour.start() + dice.length(1, 20)
  until = morning + clock_model.offset(made.tour.zones[home], morning)
  length = 1 + dice.length(0, 14) % 1439
  made.tour.quiet_hours = QuietHours {
    from: (until - length).floor_mod(1440),
    until: until.floor_mod(1440),
  }

  made
}

// Makes a long history, whose marks may be wrong.
pub fn any_history(seed: Int, unit: Int, marks_reduced: Bool = false) -> History {
  var dice = Dice { rng: random.new(seed), unit }
  dice.long_history(24, marks_reduced)
}

type Dice { rng: Rng, unit: Int }

fn Dice.length(edit self, low: Int, high: Int) -> Int { (low + @rng.below(high - low + 1)) * @unit }

fn Dice.one_in(edit self, count: Int) -> Bool { @rng.below(count) == 0 }

fn Dice.zone(edit self, name: Str) -> Zone {
  offset = [-600, -210, 0, 60, 345, 765][@rng.below(6)]
  var times = List<Int>()
  for _ in 0..3 {
    at = @length(-12, 30)
    times.push(if @one_in(2) { at } else { at / week * week + @rng.between(-4, 4) })
  }

  changes = Set.of(times).keys().sorted().map(at => {
    jump = [1, 3, 30, 60, 600][@rng.below(5)]
    Change { at, offset: if @one_in(2) { offset + jump } else { offset - jump } }
  })

  Zone { name, offset, changes }
}

// By one of the zone's offsets, weeks begin within a few minutes of the multiples of `week`.
fn Dice.weeks(edit self, zones: [Zone]) -> Weeks {
  zone = zones[@rng.below(zones.size)]
  offset = zone.changes.get(@rng.below(5))?.offset else zone.offset
  Weeks { zone, first: offset + @rng.between(-3, 3) }
}

fn Dice.split(edit self, longest: Int) -> Parts {
  var parts = List<rules.Length>()
  for _ in 0..[0, 0, 2, 2, 3][@rng.below(5)] { parts.push(@length(1, longest)) }
  parts
}

fn Dice.rest_rule(edit self, least: Int, window: Int) -> RestRule {
  minimum = @length(least, least + 2)
  repay_by: Deadline = if @one_in(2) {
    :minutes_after(@length(4, 20))
  } else {
    :weeks_after(@rng.below(3))
  }

  windows = @rng.below(3)
  RestRule {
    minimum,
    start_within: if windows != 0 { @length(window, 2 * window + 2) } else { none },
    finish_within: if windows != 1 { minimum + @length(window - 1, 2 * window + 2) } else { none },
    split: @split(least + 1),
    shorten: if @one_in(3) { none } else { Shortening { to: @length(1, least - 1), repay_by } },
  }
}

fn Dice.add_allowances(edit self, edit rules: Rules) {
  if not @one_in(4) {
    daily = @length(2, 5)
    extend = @allowance(daily + @length(1, 4))
    rules.driving = DrivingLimits { ..rules.driving, daily, extend }
  }

  if not @one_in(4) {
    rules.daily_rest.reduce = @allowance(@length(1, rules.daily_rest.minimum / @unit - 1))
  }
}

fn Dice.allowance(edit self, to: rules.Length) -> Allowance {
  Allowance { to, times: [0, 1, 1, 1, 2][@rng.below(5)] }
}

fn Dice.history(edit self) -> History {
  from = -@length(0, 16)
  var periods = List<Period>(), now = from
  if not @one_in(3) {
    now += @length(1, 6)
    periods.push(Period { activity: :drive, until: now })
  }

  if @one_in(2) {
    now += @length(1, 4)
    periods.push(Period { activity: :rest(none), until: now })
  }

  History { from, periods, debts: @debts(now) }
}

fn Dice.debts(edit self, now: Int) -> List<Debt> {
  var debts = List<Debt>()
  for index in 0..[0, 0, 0, 1, 2][@rng.below(5)] {
    debts.push(Debt { source: :listed(index), minutes: @length(1, 3), due: now + @length(6, 30) })
  }

  debts
}

// It's made from its end, which is close to the end of a week.
fn Dice.long_history(edit self, most_periods: Int, marks_reduced: Bool = false) -> History {
  var marks: List<Mark?> = [none, none, :only_break, :daily, :daily, :weekly]
  if marks_reduced { marks.push(:reduced) }
  var periods = List<Period>(), from = @length(-12, 4), is_rest = @one_in(2)
  debts = @debts(from)
  for _ in 0..@rng.between(1, most_periods) {
    duty: Activity = if @one_in(3) { :work } else { :drive }
    periods.push(Period {
      activity: if is_rest { :rest(marks[@rng.below(marks.size)]) } else { duty },
      until: from,
    })

    from -= if is_rest { @length(1, 8) } else { @length(1, 4) }
    if not @one_in(5) { is_rest = not is_rest }
  }

  History { from, periods: periods.reversed(), debts }
}

fn Dice.accepted_history(edit self, rules: Rules) -> History {
  loop {
    history = @long_history(8)
    _ = history_model.judge(rules, history) catch _ { continue }
    return history
  }
}

fn Dice.stops(edit self, start: Int) -> List<Stop> {
  last = 2 + @rng.below(3)
  levels: [Level; 6] = [:no_rest, :only_break, :daily, :daily, :weekly, :weekly]
  var stops = List<Stop>(), now = start
  for at in 0..=last {
    var stop = Stop { place: "Town {at}", allows: :weekly }
    if at > 0 {
      stop.drive = @length(1, 3)
      now += stop.drive
      if @one_in(6) or (at == last and not @one_in(4)) { stop.arrive_by = now + @length(0, 6) }
      if @one_in(4) { stop.work_on_arrival = @length(1, 2) }
    }

    if 0 < at < last { stop.allows = levels[@rng.below(6)] }
    if at < last {
      if @one_in(4) { stop.work_before_leaving = @length(1, 2) }
      now += stop.work_on_arrival + @length(0, 6) + stop.work_before_leaving
      if @one_in(4) { stop.depart = now }
    }

    stops.push(stop)
  }

  stops
}

fn Dice.loose_stops(edit self, start: Int) -> List<Stop> {
  levels: [Level; 8] = [
    :no_rest,
    :only_break,
    :only_break,
    :daily,
    :daily,
    :daily,
    :weekly,
    :weekly,
  ]
  longest_stay = [16, 30, 60][@rng.below(3)]
  var stops: List<Stop> = [Stop { place: "Town 0", allows: :weekly }], now = start
  if not @one_in(3) { stops[0].depart = start }
  for at in 1..=@length(4, 9) {
    var stop = Stop { place: "Town {at}", drive: @length(1, 4), allows: levels[@rng.below(8)] }
    now += stop.drive + @length(0, longest_stay)
    if @one_in(4) { stop.depart = now }
    stops.push(stop)
  }

  arrive_by: Int? = if @one_in(2) { now + 1 } else { none }
  stops + [Stop { place: "Town {stops.size}", drive: 1, allows: :weekly, arrive_by }]
}

fn any_role(edit rng: Rng, unit: Int) -> Role {
  match rng.below(8) {
    0 => :full
    1 => :part(rng.below(3))
    2 => :shortened((1 + rng.below(6)) * unit)
    3 => :reduced
    else => :nothing
  }
}

// Changes one thing about one rest.
pub fn nudge(edit plan: Plan, edit rng: Rng, unit: Int) {
  edit rest = plan[rng.below(plan.size)]
  match rng.below(7) {
    0 => rest.roles.daily = any_role(edit rng, unit)
    1 => rest.roles.weekly = any_role(edit rng, unit)
    2 => rest.repays.push(:listed(rng.below(2)))
    3 => rest.repays.push(:shortened(:stop(rng.below(3)), Kind.all[rng.below(2)]))
    4 => _ = rest.repays.pop()
    else => rest.length = max(rest.length + (rng.below(7) - 3) * unit, 0)
  }
}
