// The words that the rules are stated in, for claims. None of this runs, and it calls none of the
// code that it judges, so keep it that way.
import ./debts { Debt, Occasion, Repayment }
import ./driver { Totals }
import ./rules { Allowance, BreakRule, DrivingLimits, Kind, RestRule, Role, Roles, Rules }
import ./weeks { week_of, week_start }

pub spec fn is_within(totals: Totals, limits: DrivingLimits, is_extended: Bool) -> Bool {
  totals.continuous <= limits.continuous
    and (totals.daily <= limits.daily
      or (is_extended and limits.extend is some(extend) and totals.daily <= extend.to))
    and totals.week <= limits.weekly
    and totals.week + totals.last_week <= limits.two_weeks
}

// Says whether the last `driven` minutes of a day's `total` include its first one over `daily`.
pub spec fn passes_daily(limits: DrivingLimits, total: Int, driven: Int) -> Bool {
  total - driven <= limits.daily < total
}

pub spec fn times_allowed(allowance: Allowance?) -> Int { allowance?.times else 0 }

// Time off is a whole break if it's long enough to be one, or to be the last part of one.
pub spec fn is_whole_break(rule: BreakRule, parts_taken: Int, length: Int) -> Bool {
  length >= rule.minimum
    or (0 <= parts_taken == rule.split.size - 1 and length >= rule.split[parts_taken])
}

pub spec fn break_parts_after(rule: BreakRule, parts_taken: Int, length: Int) -> Int {
  if is_whole_break(rule, parts_taken, length) { return 0 }
  is_next_part = 0 <= parts_taken < rule.split.size and length >= rule.split[parts_taken]
  if is_next_part { parts_taken + 1 } else { parts_taken }
}

// Says whether a rest in this role is a whole one, or the last part of one.
pub spec fn is_whole(rule: RestRule, role: Role) -> Bool {
  role is :full | :reduced | :shortened(_)
    or (role is :part(index) and index == rule.split.size - 1)
}

pub spec fn rule_for(rules: Rules, kind: Kind) -> RestRule {
  if kind is :daily { rules.daily_rest } else { rules.weekly_rest }
}

pub spec fn role_for(roles: Roles, kind: Kind) -> Role {
  if kind is :daily { roles.daily } else { roles.weekly }
}

pub spec fn minutes_for(rule: RestRule, role: Role) -> Int {
  match role {
    :nothing => 0
    :part(index) => rule.split.get(index) else 0
    :full => rule.minimum
    :reduced => rule.reduce?.to else 0
    :shortened(length) => length
  }
}

// A rest has to be long enough for its role. A part has to be the next one, and a rest can only be
// shortened as far as the rule says.
pub spec fn can_count_as(rule: RestRule, role: Role, parts_taken: Int, length: Int) -> Bool {
  length >= minutes_for(rule, role) and match role {
    :nothing | :full => true
    :reduced => rule.reduce is not none
    :part(index) => index == parts_taken and index < rule.split.size
    :shortened(counted) => rule.shorten is some(shorten) and shorten.to <= counted < rule.minimum
  }
}

pub spec fn parts_after(rule: RestRule, role: Role, parts_taken: Int) -> Int {
  if is_whole(rule, role) { 0 } else if role is :part(_) { parts_taken + 1 } else { parts_taken }
}

// `elapsed` is from the end of the previous rest of this kind to the start of this one.
pub spec fn is_in_time(rule: RestRule, elapsed: Int, minutes: Int) -> Bool {
  (if rule.start_within is some(limit) { elapsed <= limit } else { true })
    and (if rule.finish_within is some(limit) { elapsed + minutes <= limit } else { true })
}

// Says whether a whole rest that begins now can be in time, without being shortened.
pub spec fn can_rest_in_full(rule: RestRule, elapsed: Int, parts_taken: Int) -> Bool {
  is_in_time(rule, elapsed, rule.minimum)
    or (0 <= parts_taken == rule.split.size - 1
      and is_in_time(rule, elapsed, rule.split[parts_taken]))
}

// Says whether no whole rest can be in time any more, however it's shortened or reduced.
pub spec fn is_too_late(rule: RestRule, elapsed: Int, parts_taken: Int, reduced: Int) -> Bool {
  not can_rest_in_full(rule, elapsed, parts_taken)
    and not (rule.shorten is some(shorten) and is_in_time(rule, elapsed, shorten.to))
    and not (rule.reduce is some(reduce)
      and reduced < reduce.times
      and is_in_time(rule, elapsed, reduce.to))
}

// The count of reduced rests after this rest, if it was `reduced` before.
pub spec fn reductions_after(rules: Rules, roles: Roles, reduced: Int) -> Int {
  if is_whole(rules.weekly_rest, roles.weekly) { return 0 }
  reduced + if roles.daily is :reduced { 1 } else { 0 }
}

// A rest as it was taken.
pub spec data Taken { occasion: Occasion, roles: Roles, start: Int, end: Int }

// Says whether this is a debt that the rest leaves: just what it's shortened by, with the rule's
// deadline.
pub spec fn Taken.leaves(self, rules: Rules, debt: Debt) -> Bool {
  :shortened(occasion, kind) = debt.source else return false
  :shortened(counted) = role_for(@roles, kind) else return false
  rule = rule_for(rules, kind)
  shorten = rule.shorten else return false
  due = match shorten.repay_by {
    :minutes_after(minutes) => @end + minutes
    :weeks_after(count) => week_start(rules.weeks, week_of(rules.weeks, @start) + count + 1)
  }

  occasion == @occasion and debt.minutes == rule.minimum - counted and debt.due == due
}

// Says whether the repayment is made of minutes of this rest that count as nothing else.
pub spec fn Taken.has_room_for(self, rules: Rules, repayment: Repayment) -> Bool {
  into = repayment.start - @start
  into >= rules.repayment_after
    and into >= rules.breaks.minimum
    and into >= minutes_for(rules.daily_rest, @roles.daily)
    and into >= minutes_for(rules.weekly_rest, @roles.weekly)
    and repayment.end <= @end
}
