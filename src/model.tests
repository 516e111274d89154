// Judges a plan one minute at a time, from the words of the rules. It calls none of the program's
// code, so keep it that way.
import ./aftermath_model { Ahead, can_recover }
import ./clock_model { week_of, week_start }
import ./debts { Debt, Repayment }
import ./driver { Cycle, Rest }
import ./history_model {
  Past, debt_of, is_in_window, is_whole, minutes_for, reductions_left, rule_for,
}
import ./rules { Kind, Rules }
import ./tape { Minute, Tape }
import ./worlds { World }

pub type Doing = drive | work | wait | rest
pub data Span { stop: Int, doing: Doing, start: Int, end: Int }

// The tape begins with the history, and `rests` has the span of time off at each stop.
pub data Journey { past: Past, tape: Tape, rests: List<(Int, Int)> = [], spans: List<Span> = [] }

fn Journey.spend(edit self, stop: Int, doing: Doing, minutes: Int) {
  start = @tape.now()
  minute: Minute = if doing is :drive { :driving } else { :working }
  @tape.add(minute, minutes)
  if minutes > 0 {
    @spans.push(Span { stop, doing, start, end: start + minutes })
  }
}

pub fn Journey.departure(self, stop: Int) -> Int {
  @spans.first_where(span => span.stop == stop + 1)?.start else panic("the stop isn't the last")
}

pub fn is_overnight(world: World, rest: Rest) -> Bool {
  rules = world.tour.rules
  is_whole(rules.daily_rest, rest.roles.daily) or is_whole(rules.weekly_rest, rest.roles.weekly)
}

pub fn is_quiet(world: World, stop: Int, at: Int) -> Bool {
  hours = world.tour.quiet_hours else return false
  zone = world.tour.zones[world.tour.stops[stop].zone]
  shown = (at + clock_model.offset(zone, at)).floor_mod(1440)
  if hours.from < hours.until { return hours.from <= shown < hours.until }
  shown >= hours.from or shown < hours.until
}

pub fn is_legal(world: World, plan: [Rest]) -> Bool {
  journey = travel(world, plan) else return false
  rules = world.tour.rules
  daily = cycle_after(rules, :daily, journey, plan) else return false
  weekly = cycle_after(rules, :weekly, journey, plan) else return false
  books = settle(rules, journey, plan) else return false

  // If there's a rest on arrival, the next one can begin a minute after it.
  (arrival, end) = journey.rests[plan.size - 1]
  now = if end > arrival { end + 1 } else { end }
  keeps_driving_limits(rules, journey)
    and can_recover(rules, Ahead { now, cycles: [daily, weekly], owed: books.owed() })
}

pub fn allowances_used(world: World, plan: [Rest]) -> Int {
  journey = travel(world, plan) else panic("the plan fits the itinerary")
  journey.tape.extensions(world.tour.rules).count(minute => minute >= world.past.last_worked)
    + plan.count(rest => rest.roles.daily is :reduced)
}

fn minutes_counted(rules: Rules, rest: Rest) -> Int {
  max(
    minutes_for(rules.daily_rest, rest.roles.daily),
    minutes_for(rules.weekly_rest, rest.roles.weekly),
  )
}

// Returns none if the plan doesn't fit the itinerary.
pub fn travel(world: World, plan: [Rest]) -> Journey? {
  var journey = Journey { past: world.past, tape: world.past.tape }
  var rest_start = world.past.last_worked
  for at, stop in world.tour.stops {
    rest = plan[at]
    journey.spend(at, :drive, stop.drive)
    if journey.tape.now() > (stop.arrive_by else journey.tape.now()) { return none }
    journey.spend(at, :work, stop.work_on_arrival)
    if at > 0 { rest_start = journey.tape.now() }

    length = rest.length
    if rest_start + length < journey.tape.now() { return none }
    if stop.allows is :no_rest and length > 0 { return none }
    if rest.roles.daily != :nothing and stop.allows is :no_rest | :only_break { return none }
    if rest.roles.weekly != :nothing and stop.allows != :weekly { return none }
    if not rest.repays.is_empty() and stop.allows is :no_rest | :only_break { return none }
    journey.tape.add(:resting, rest_start + length - journey.tape.now())
    journey.rests.push((rest_start, journey.tape.now()))
    if length > 0 {
      journey.spans.push(Span {
        stop: at,
        doing: :rest,
        start: rest_start,
        end: rest_start + length,
      })
    }

    if is_whole(world.tour.rules.daily_rest, rest.roles.daily) {
      journey.tape.days_begin.push(journey.tape.now())
    }

    if stop.allows is :no_rest and stop.depart is some(depart) {
      journey.spend(at, :wait, max(depart - stop.work_before_leaving - journey.tape.now(), 0))
    }

    journey.spend(at, :work, stop.work_before_leaving)
    if stop.depart is some(depart) and journey.tape.now() != depart { return none }
  }

  journey
}

fn keeps_driving_limits(rules: Rules, journey: Journey) -> Bool {
  split = rules.breaks.split
  extensions = journey.tape.extensions(rules)
  var by_week = Map<Int, Int>(), continuous = 0, daily = 0, off = 0, parts = 0, has_worked = false
  var week = week_of(rules.weeks, journey.tape.from), week_end = week_start(rules.weeks, week + 1)
  for index, minute in journey.tape.minutes {
    now = journey.tape.from + index
    if now == week_end {
      week += 1
      week_end = week_start(rules.weeks, week + 1)
    }

    if journey.tape.days_begin.has(now) { daily = 0 }
    if minute is :resting {
      if has_worked { off += 1 }
      continue
    }

    if parts < split.size and off >= split[parts] { parts += 1 }
    if off >= rules.breaks.minimum or (parts > 0 and parts == split.size) {
      continuous = 0
      parts = 0
    }

    off = 0
    has_worked = true
    if minute is :working { continue }
    continuous += 1
    daily += 1
    by_week.increment(week)
    this_week = by_week.get(week) else 0
    last_week = by_week.get(week - 1) else 0
    limits = rules.driving
    is_over = continuous > limits.continuous
      or (daily > limits.daily and not journey.tape.is_extended(extensions, now))
      or daily > (limits.extend?.to else daily)
      or this_week > limits.weekly
      or this_week + last_week > limits.two_weeks
    if is_over and now >= journey.past.tape.now() { return false }
  }

  true
}

// Returns none unless each rest of this kind is long enough, in order and in time.
fn cycle_after(rules: Rules, kind: Kind, journey: Journey, plan: [Rest]) -> Cycle? {
  rule = rule_for(rules, kind)
  cycle = journey.past.cycles[Int(kind)]
  var since = cycle.since, parts = Int(cycle.parts_taken)
  for at, rest in plan {
    role = if kind is :daily { rest.roles.daily } else { rest.roles.weekly }
    (start, end) = journey.rests[at]
    if at == 0 and not journey.tape.has_worked_before(start) {
      if role != :nothing { return none }
      since = end
      continue
    }

    if end - start < minutes_for(rule, role) { return none }
    if role is :part(index) and (index != parts or index >= rule.split.size) { return none }
    if role is :shortened(length)
        and not (rule.shorten?.to else rule.minimum) <= length < rule.minimum {
      return none
    }

    earlier = journey.past.rests + plan[..at].map(each => each.roles)
    may_reduce = reductions_left(rules, kind, earlier) > 0
    if role is :reduced and not may_reduce { return none }

    can_be_whole = is_in_window(rule, start - since, rule.minimum)
      or (may_reduce and is_in_window(rule, start - since, minutes_for(rule, :reduced)))
      or (parts == rule.split.size - 1 and is_in_window(rule, start - since, rule.split[parts]))
    if is_whole(rule, role) {
      was_overdue = at == 0
        and not can_be_whole
        and not is_in_window(rule, start - since, rule.shorten?.to else rule.minimum)
      if not was_overdue and not is_in_window(rule, start - since, minutes_for(rule, role)) {
        return none
      }

      since = end
      parts = 0
    } else if role is :part(_) {
      parts += 1
    }
  }

  Cycle { since, parts_taken: parts }
}

// Every debt of the tour, and the repayments.
pub data Books { debts: List<Debt>, repaid: List<Repayment> = [] }

pub fn Books.owed(self) -> List<Debt> {
  @debts.filter(debt => not @repaid.any(repayment => repayment.debt == debt))
}

// Returns none if a repayment isn't owed, doesn't fit or is late.
pub fn settle(rules: Rules, journey: Journey, plan: [Rest]) -> Books? {
  var books = Books { debts: journey.past.owed }
  for at, rest in plan {
    (start, end) = journey.rests[at]
    var free =
      start + max(minutes_counted(rules, rest), max(rules.breaks.minimum, rules.repayment_after))
    for source in rest.repays {
      debt = try books.owed().first_where(debt => debt.source == source)
      books.repaid.push(Repayment { debt, start: free, end: free + debt.minutes })
      free += debt.minutes
      if free > end or free > debt.due { return none }
    }

    for kind in Kind.all {
      role = if kind is :daily { rest.roles.daily } else { rest.roles.weekly }
      debt = debt_of(rules, :shortened(:stop(at), kind), role, start, end) else continue
      books.debts.push(debt)
    }
  }

  books
}
