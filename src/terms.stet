// The words that the rules are stated in, for claims. None of this runs, and it calls none of the
// code that it judges, so keep it that way.
import ./driver { Totals }
import ./rules { BreakRule, DrivingLimits, Kind, RestRule, Role, Roles, Rules }

pub spec fn is_within(totals: Totals, limits: DrivingLimits) -> Bool {
  totals.continuous <= limits.continuous
    and totals.daily <= limits.daily
    and totals.week <= limits.weekly
    and totals.week + totals.last_week <= limits.two_weeks
}

// Time off is a whole break if it's long enough to be one, or to be the last part of one.
pub spec fn is_whole_break(rule: BreakRule, parts_taken: Int, length: Int) -> Bool {
  length >= rule.minimum
    or (0 <= parts_taken == rule.split.size - 1 and length >= rule.split[parts_taken])
}

pub spec fn break_parts_after(rule: BreakRule, parts_taken: Int, length: Int) -> Int {
  if is_whole_break(rule, parts_taken, length) { return 0 }
  is_next_part = 0 <= parts_taken < rule.split.size and length >= rule.split[parts_taken]
  if is_next_part { parts_taken + 1 } else { parts_taken }
}

// Says whether a rest in this role is a whole one, or the last part of one.
pub spec fn is_whole(rule: RestRule, role: Role) -> Bool {
  role is :full | :shortened(_) or (role is :part(index) and index == rule.split.size - 1)
}
