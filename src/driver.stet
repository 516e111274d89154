// Follows one driver through driving, work and rest, and notes each rule that's broken. This is
// what the rules mean: it judges the history, and every plan that the search proposes.
import ./clock { Instant }
import ./debts { Debt, Ledger, Occasion, Source }
import ./rules { Count, Kind, RestRule, Role, Roles, Rules }
import ./terms {
  Taken, break_parts_after, can_count_as, is_in_time, is_whole, is_whole_break, is_within,
  minutes_for, parts_after, passes_daily, reductions_after, role_for, rule_for, times_allowed,
}
import ./weeks { week_of, week_start }

pub type Rule =
  | continuous_driving
  | daily_driving
  | extended_driving  // the limit on an extended day
  | weekly_driving
  | two_week_driving
  | rest_in_time(Kind)
  | rest_as_counted  // a rest is too short for what it's counted as, or can't be counted so
  | repaid_in_time(Source)

pub fn daily_limit(is_extended: Bool) -> Rule {
  if is_extended { :extended_driving } else { :daily_driving }
}

pub data Breach { rule: Rule, at: Instant }

// Minutes of driving.
pub data Totals { continuous: Int = 0, daily: Int = 0, week: Int = 0, last_week: Int = 0 }

pub fn Totals.two_weeks(self) -> Int { @week + @last_week }

// When the last rest of one kind ended, and how many parts of the next have been taken.
pub data Cycle { since: Instant, parts_taken: Size = 0 }

// One unbroken stretch of time off, and what it counts as. It repays its debts in this order.
pub data Rest { length: Int = 0, roles: Roles = Roles {}, repays: List<Source> = [] }

pub data Driver {
  now: Instant,
  week: Int,  // the week that `totals.week` is for
  totals: Totals = Totals {},
  extended_days: Count = 0,  // charged to `week`
  is_day_extended: Bool = false,
  break_parts_taken: Size = 0,
  daily: Cycle,
  weekly: Cycle,
  reduced_rests: Count = 0,  // since the last whole weekly rest
  has_worked: Bool = false,  // until then, the driver is fully rested
  ledger: Ledger = Ledger(),
  breaches: List<Breach> = [],
}

pub fn Driver.rested(rules: Rules, now: Instant) -> Driver {
  cycle = Cycle { since: now }
  Driver { now, week: rules.weeks.containing(now), daily: cycle, weekly: cycle }
}

pub fn Driver.is_fully_rested(self) -> Bool {
  @totals.continuous == 0
    and @totals.daily == 0
    and not @is_day_extended
    and @daily.since == @now
    and @weekly.since == @now
}

pub fn Driver.cycle(self, kind: Kind) -> edit Cycle {
  match kind {
    :daily => @daily
    :weekly => @weekly
  }
}

pub spec fn Driver.has_broken(self, rule: Rule) -> Bool {
  any breach in @breaches { breach.rule == rule }
}

fn Driver.note(edit self, rule: Rule) { @breaches.push(Breach { rule, at: @now }) }

// Says whether the weekly totals are the earlier ones, with these minutes added. When the next week
// begins, this week's total becomes last week's. In any later week, nothing is left of either.
pub spec fn Driver.has_weeks_of(self, before: Driver, driven: Int) -> Bool {
  if @week == before.week {
    @totals.week == before.totals.week + driven and @totals.last_week == before.totals.last_week
  } else {
    @totals.week == driven
      and @totals.last_week == if @week == before.week + 1 { before.totals.week } else { 0 }
  }
}

// How many extended days have been charged to this week or a later one.
pub spec fn Driver.extended_in(self, week: Int) -> Int {
  if week == @week { @extended_days } else { 0 }
}

// The driving that passes `daily` extends the day and is charged to its week, if that has one left.
pub spec fn Driver.has_extensions_after(self, before: Driver, rules: Rules, driven: Int) -> Bool {
  taken = before.extended_in(@week)
  is_charged = passes_daily(rules.driving, @totals.daily, driven)
    and taken < times_allowed(rules.driving.extend)
  @extended_days == taken + (if is_charged { 1 } else { 0 })
    and @is_day_extended == (before.is_day_extended or is_charged)
}

// Says whether nothing has counted as a break or a rest, or changed what's owed.
pub spec fn Driver.has_rests_of(self, before: Driver) -> Bool {
  @break_parts_taken == before.break_parts_taken
    and @daily == before.daily
    and @weekly == before.weekly
    and @reduced_rests == before.reduced_rests
    and identical(@ledger, before.ledger)
}

fn Driver.turn_week(edit self, rules: Rules) {
  week = rules.weeks.containing(@now)
  if week == @week { return }
  @totals.last_week = if week == @week + 1 { @totals.week } else { 0 }
  @totals.week = 0
  @extended_days = 0
  @week = week
}

fn Driver.pass(edit self, rules: Rules, minutes: Int) {
  @now += minutes
  @turn_week(rules)
}

pub fn Driver.work(edit self, rules: Rules, minutes: Int) {
  // Work is neither driving nor rest.
  claim @now == old @now + minutes and @has_worked
  claim @totals.continuous == old @totals.continuous and @totals.daily == old @totals.daily
  claim @week == week_of(rules.weeks, @now) and @has_weeks_of(old self, 0)
  claim @has_extensions_after(old self, rules, 0)
  claim @has_rests_of(old self) and @breaches == old @breaches

  @has_worked = true
  @pass(rules, minutes)
}

// Drives for these minutes, or until the week ends if that's sooner. Returns the minutes driven.
pub fn Driver.drive_in_week(edit self, rules: Rules, minutes: Int) -> Int {
  require minutes > 0
  claim 0 < result <= minutes and @now == old @now + result and @has_worked
  claim @week == week_of(rules.weeks, old @now) and @now <= week_start(rules.weeks, @week + 1)
  claim @totals.continuous == old @totals.continuous + result
  claim @totals.daily == old @totals.daily + result
  claim @has_weeks_of(old self, result) and @has_rests_of(old self)
  claim @has_extensions_after(old self, rules, result)
  claim (old @breaches).is_prefix_of(@breaches)
  claim (@breaches.size == old @breaches.size)
    == is_within(@totals, rules.driving, @is_day_extended)

  @turn_week(rules)
  driven = min(minutes, rules.weeks.end(@week) - @now)
  goes_over = @totals.daily <= rules.driving.daily < @totals.daily + driven
  if goes_over and rules.driving.can_extend(@extended_days) {
    @extended_days += 1
    @is_day_extended = true
  }

  @has_worked = true
  @now += driven
  @totals.continuous += driven
  @totals.daily += driven
  @totals.week += driven

  if @totals.continuous > rules.driving.continuous { @note(:continuous_driving) }
  if @totals.daily > rules.driving.for_day(@is_day_extended) {
    @note(daily_limit(@is_day_extended))
  }

  if @totals.week > rules.driving.weekly { @note(:weekly_driving) }
  if @totals.two_weeks() > rules.driving.two_weeks { @note(:two_week_driving) }
  driven
}

pub fn Driver.drive(edit self, rules: Rules, minutes: Int) {
  var left = minutes
  while left > 0 { left -= @drive_in_week(rules, left) }
  @turn_week(rules)
}

// Continuous driving starts again after just a whole break, and daily driving after just a whole
// daily rest. Time off before any work isn't the first part of anything.
pub spec fn Driver.has_totals_after(self, before: Driver, rules: Rules, roles: Roles) -> Bool {
  length = @now - before.now
  parts = before.break_parts_taken
  is_break = is_whole_break(rules.breaks, parts, length)
  is_new_day = is_whole(rules.daily_rest, roles.daily) or not @has_worked
  @totals.continuous == (if is_break { 0 } else { before.totals.continuous })
    and @totals.daily == (if is_new_day { 0 } else { before.totals.daily })
    and @is_day_extended == (before.is_day_extended and not is_new_day)
    and @extended_days == before.extended_in(@week)
    and @reduced_rests == reductions_after(rules, roles, before.reduced_rests)
    and @break_parts_taken
      == if @has_worked { break_parts_after(rules.breaks, parts, length) } else { parts }
}

pub spec fn Driver.has_allowance_for(self, rule: RestRule, role: Role) -> Bool {
  role is not :reduced or @reduced_rests < times_allowed(rule.reduce)
}

// A rest is only counted if it's long enough, and has its parts in order. A whole one opens the
// next window.
pub spec fn Driver.has_counted(
  self,
  before: Driver,
  rules: Rules,
  kind: Kind,
  roles: Roles,
) -> Bool {
  rule = rule_for(rules, kind)
  role = role_for(roles, kind)
  cycle = before.cycle(kind)
  can_count_as(rule, role, cycle.parts_taken, @now - before.now)
    and before.has_allowance_for(rule, role)
    and (@has_worked or role is :nothing)
    and @cycle(kind).parts_taken == parts_after(rule, role, cycle.parts_taken)
    and @cycle(kind).since
      == if is_whole(rule, role) or not @has_worked { @now } else { cycle.since }
}

// Of a split rest, it's the last part that has to be in time.
pub spec fn Driver.is_late_for(self, rules: Rules, kind: Kind, roles: Roles) -> Bool {
  rule = rule_for(rules, kind)
  role = role_for(roles, kind)
  is_whole(rule, role) and not is_in_time(rule, @now - @cycle(kind).since, minutes_for(rule, role))
}

pub fn Driver.rest(edit self, rules: Rules, occasion: Occasion, rest: Rest) {
  // No rest clears a weekly total. Only the turn of the week does.
  claim @now == old @now + rest.length and @has_worked == old @has_worked
  claim @week == week_of(rules.weeks, @now) and @has_weeks_of(old self, 0)
  claim (old @breaches).is_prefix_of(@breaches)

  claim if not @has_broken(:rest_as_counted) {
    @has_totals_after(old self, rules, rest.roles) and every kind: Kind {
      @has_counted(old self, rules, kind, rest.roles)
        and if (old self).is_late_for(rules, kind, rest.roles) { @has_broken(:rest_in_time(kind)) }
    }
  }

  // The ledger gains the debts that the rest leaves, once each. It gains no other, and loses none.
  claim if not @has_broken(:rest_as_counted) {
    taken = Taken { occasion, roles: rest.roles, start: old @now, end: @now }
    every debt: Debt {
      @ledger.entries(debt)
        == (old @ledger).entries(debt) + if taken.leaves(rules, debt) { 1 } else { 0 }
    }
  }

  // A repayment is made of this rest's spare minutes, for an earlier debt, and is noted if it's
  // late.
  claim (old @ledger.repaid).is_prefix_of(@ledger.repaid)
  claim every repayment in @ledger.repaid[(old @ledger.repaid).size..] {
    taken = Taken { occasion, roles: rest.roles, start: old @now, end: @now }
    debt = repayment.debt
    taken.has_room_for(rules, repayment)
      and (old @ledger.owed).has(debt)
      and if repayment.end > debt.due { @has_broken(:repaid_in_time(debt.source)) }
  }

  // Spare minutes repay nothing unless the rest says so.
  claim if rest.repays.is_empty() { @ledger.repaid == old @ledger.repaid }

  // A rest that keeps those rules, and repays nothing, is never noted as a breach.
  claim if @has_worked and rest.repays.is_empty() and every kind: Kind {
    rule = rule_for(rules, kind)
    role = role_for(rest.roles, kind)
    can_count_as(rule, role, (old self).cycle(kind).parts_taken, rest.length)
      and (old self).has_allowance_for(rule, role)
      and not (old self).is_late_for(rules, kind, rest.roles)
  } {
    @breaches == old @breaches
  }

  if not @allows(rules, rest.roles) or rest.length < rules.need(rest.roles) {
    @note(:rest_as_counted)
    return @pass(rules, rest.length)
  }

  // Repayments come first, so that a rest can't repay the debt that it creates.
  end = @now + rest.length
  from = @now + rules.repayment_start(rules.need(rest.roles))
  for source in rest.repays {
    // Repaying a debt only moves it within the ledger.
    invariant every debt: Debt { @ledger.entries(debt) == (old @ledger).entries(debt) }

    @repay(source, from, end)
  }

  role = rules.breaks.role(@break_parts_taken, rest.length)
  if role.completes(rules.breaks.split) { @totals.continuous = 0 }
  if @has_worked {
    @break_parts_taken = role.parts_after(rules.breaks.split, @break_parts_taken)
  }

  for kind in Kind.all { @count_toward(rules, kind, occasion, rest) }
  @reduced_rests = rules.reduced_after(rest.roles, @reduced_rests)
  @pass(rules, rest.length)
}

fn Driver.allows(self, rules: Rules, roles: Roles) -> Bool {
  if not @has_worked { return roles == Roles {} }
  Kind.all.all(
    kind => rules.rest(kind).allows(roles.of(kind), @cycle(kind).parts_taken, @reduced_rests)
  )
}

fn Driver.repay(edit self, source: Source, from: Instant, until: Instant) {
  repayment = @ledger.repay(source, from, until) else return @note(:rest_as_counted)
  if repayment.end > repayment.debt.due { @note(:repaid_in_time(source)) }
}

fn Driver.count_toward(edit self, rules: Rules, kind: Kind, occasion: Occasion, rest: Rest) {
  claim every debt: Debt {
    taken = Taken { occasion, roles: rest.roles, start: @now, end: @now + rest.length }
    is_left = taken.leaves(rules, debt) and debt.source == :shortened(occasion, kind)
    @ledger.entries(debt) == (old @ledger).entries(debt) + if is_left { 1 } else { 0 }
  }

  rule = rules.rest(kind)
  role = rest.roles.of(kind)
  end = @now + rest.length
  @cycle(kind).parts_taken = role.parts_after(rule.split, @cycle(kind).parts_taken)
  if @has_worked and not role.completes(rule.split) { return }

  is_late = @now > @cycle(kind).since + rule.window(rule.need(role))
  if @has_worked and is_late { @note(:rest_in_time(kind)) }
  @cycle(kind).since = end
  if kind is :daily {
    @totals.daily = 0
    @is_day_extended = false
  }

  if role is :shortened(length) and rule.shorten is some(shorten) {
    due = shorten.repay_by.for_rest(rules.weeks, @now, end)
    @ledger.incur(Debt { source: :shortened(occasion, kind), minutes: rule.minimum - length, due })
  }
}

// Returns the last instant at which a rest of this kind can begin, unshortened and unreduced.
pub fn Driver.rest_due(self, rules: Rules, kind: Kind) -> Instant {
  cycle = @cycle(kind)
  cycle.since + rules.rest(kind).unshortened_window(cycle.parts_taken)
}

// Says whether it's too late to complete a rest of this kind, even a shortened or reduced one.
pub fn Driver.is_overdue(self, rules: Rules, kind: Kind) -> Bool {
  cycle = @cycle(kind)
  @has_worked
    and @now > cycle.since + rules.rest(kind).widest_window(cycle.parts_taken, @reduced_rests)
}
