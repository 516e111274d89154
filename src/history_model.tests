// Judges a history from the words of README.md and NOTES.md. It calls none of the program's code,
// so keep it that way.
import ./clock_model { week_of, week_start }
import ./debts { Debt, Repayment, Source }
import ./driver { Breach, Cycle, Rule }
import ./history { History }
import ./marks { Mark }
import ./rules { Kind, RestRule, Role, Roles, Rules }
import ./tape { Tape }

pub data Past {
  tape: Tape,
  last_worked: Int,     // a rest after this runs on into the tour
  cycles: List<Cycle>,  // one for each Kind
  rests: List<Roles> = [],
  owed: List<Debt> = [],
  repaid: List<Repayment> = [],
  breaches: List<Breach> = [],
}

// The rest that ends with this period can't be what it's marked as.
pub data Refused { period: Int }

pub fn rule_for(rules: Rules, kind: Kind) -> RestRule {
  if kind is :daily { rules.daily_rest } else { rules.weekly_rest }
}

fn mark_for(kind: Kind) -> Mark {
  if kind is :daily { :daily } else { :weekly }
}

pub fn minutes_for(rule: RestRule, role: Role) -> Int {
  match role {
    :nothing => 0
    :part(index) => rule.split.get(index) else 0
    :full => rule.minimum
    :reduced => rule.reduce?.to else 0
    :shortened(length) => length
  }
}

pub fn is_whole(rule: RestRule, role: Role) -> Bool {
  role is :full | :reduced | :shortened(_)
    or (role is :part(index) and index == rule.split.size - 1)
}

pub fn is_in_window(rule: RestRule, elapsed: Int, length: Int) -> Bool {
  elapsed <= (rule.start_within else elapsed)
    and elapsed + length <= (rule.finish_within else elapsed + length)
}

// Returns how many more rests of this kind may be reduced, after these.
pub fn reductions_left(rules: Rules, kind: Kind, rests: [Roles]) -> Int {
  last_weekly = rests.find_last_where(roles => is_whole(rules.weekly_rest, roles.weekly)) else -1
  taken = rests[last_weekly + 1..].count(roles => roles.daily is :reduced)
  (rule_for(rules, kind).reduce?.times else 0) - taken
}

// Returns the debt that a rest leaves, if it's shortened.
pub fn debt_of(rules: Rules, source: Source, role: Role, start: Int, end: Int) -> Debt? {
  :shortened(_, kind) = source else return none
  :shortened(length) = role else return none
  due = match (try rule_for(rules, kind).shorten).repay_by {
    :minutes_after(minutes) => end + minutes
    :weeks_after(count) => week_start(rules.weeks, week_of(rules.weeks, start) + count + 1)
  }

  Debt { source, minutes: rule_for(rules, kind).minimum - length, due }
}

pub fn judge(rules: Rules, history: History) -> Past {
  cycles = List.filled(2, Cycle { since: history.from })
  var past = Past { tape: Tape { from: history.from }, last_worked: history.from, cycles }
  for index, period in history.periods {
    if period.activity != :rest(:reduced) { continue }
    has_worked = history.periods[..index].any(earlier => earlier.activity is :drive | :work)
    if rules.daily_rest.reduce is none or not has_worked { fail Refused { period: index } }
  }

  var mark: Mark? = none
  for index, period in history.periods {
    start = past.tape.now()
    if period.activity is :rest(marked) {
      past.tape.add(:resting, period.until - start)
      if marked is not none { mark = marked }
      is_over = history.periods.get(index + 1)?.activity is not some(:rest(_))
      if is_over and not past.tape.has_worked_before(start) {
        for kind in Kind.all {
          is_short = period.until - history.from < rule_for(rules, kind).minimum
          if mark == mark_for(kind) and is_short { fail Refused { period: index } }
        }
      }

      continue
    }

    if past.last_worked < start { past.judge_rest(rules, index - 1, mark) }
    past.tape.add(if period.activity is :drive { :driving } else { :working }, period.until - start)
    if period.activity is :drive { past.judge_driving(rules, start, period.until) }
    past.last_worked = period.until
    mark = none
  }

  past.owed.extend(history.debts)
  past
}

// The totals are looked at when the driving ends, and when a week does.
fn Past.judge_driving(edit self, rules: Rules, start: Int, end: Int) {
  limits = rules.driving
  for week in week_of(rules.weeks, start)..=week_of(rules.weeks, end - 1) {
    at = min(end, week_start(rules.weeks, week + 1))
    totals = @tape.totals(rules, at, week)
    is_extended = @tape.is_extended(@tape.extensions(rules), at - 1)
    findings: [(Rule, Bool); 5] = [
      (:continuous_driving, totals.continuous > limits.continuous),
      (:daily_driving, not is_extended and totals.daily > limits.daily),
      (:extended_driving, is_extended and totals.daily > (limits.extend?.to else 0)),
      (:weekly_driving, totals.week > limits.weekly),
      (:two_week_driving, totals.week + totals.last_week > limits.two_weeks),
    ]
    for (rule, is_over) in findings {
      if is_over { @breaches.push(Breach { rule, at }) }
    }
  }
}

fn Past.judge_rest(edit self, rules: Rules, period: Int, mark: Mark?) {
  start = @last_worked
  end = @tape.now()
  if not @tape.has_worked_before(start) {
    @cycles = List.filled(2, Cycle { since: end })
    return
  }

  var counted = max(rules.breaks.minimum, rules.repayment_after), left = List<Debt>()
  var roles = Roles {}
  for kind in Kind.all {
    if mark == :only_break or (mark is some(:daily | :reduced) and kind is :weekly) { continue }
    is_marked = mark == mark_for(kind)
    rule = rule_for(rules, kind)
    cycle = copy @cycles[Int(kind)]
    may_reduce = reductions_left(rules, kind, @rests) > 0
    role = if mark == :reduced {
      if not may_reduce or end - start < minutes_for(rule, :reduced) { fail Refused { period } }
      Role.reduced
    } else {
      role_of(rule, cycle.parts_taken, start - cycle.since, end - start, is_marked, may_reduce)
    }

    if kind is :daily { roles.daily = role } else { roles.weekly = role }
    if is_marked and role is :nothing { fail Refused { period } }

    counted = max(counted, minutes_for(rule, role))
    if is_whole(rule, role) {
      if not is_in_window(rule, start - cycle.since, minutes_for(rule, role)) {
        @breaches.push(Breach { rule: :rest_in_time(kind), at: start })
      }

      @cycles[Int(kind)] = Cycle { since: end }
      if kind is :daily { @tape.days_begin.push(end) }
    } else if role is :part(_) {
      @cycles[Int(kind)].parts_taken += 1
    }

    source = Source.shortened(:history(period), kind)
    if debt_of(rules, source, role, start, end) is some(debt) { left.push(debt) }
  }

  @rests.push(roles)
  var free = start + counted
  for debt in @owed.sorted_by(debt => debt.due) {
    if free + debt.minutes > end { continue }
    @repaid.push(Repayment { debt, start: free, end: free + debt.minutes })
    @owed.retain(other => other != debt)
    free += debt.minutes
    if free > debt.due {
      @breaches.push(Breach { rule: :repaid_in_time(debt.source), at: start })
    }
  }

  @owed.extend(left)
}

// Lists all that the rest is long enough to be, from the best to the worst. It's the first of them
// that's in time, or else the first.
fn role_of(
  rule: RestRule,
  parts_taken: Int,
  elapsed: Int,
  length: Int,
  is_marked: Bool,
  may_reduce: Bool,
) -> Role {
  var whole = List<Role>()
  if length >= rule.minimum { whole.push(:full) }
  has_part = parts_taken < rule.split.size and length >= rule.split[parts_taken]
  if has_part and parts_taken == rule.split.size - 1 { whole.push(:part(parts_taken)) }
  whole.sort_by(role => minutes_for(rule, role))

  reduced = minutes_for(rule, :reduced)
  if may_reduce and length >= reduced and is_in_window(rule, elapsed, reduced) {
    whole.push(:reduced)
  }

  if rule.shorten is some(shorten) and (is_marked or not whole.is_empty()) {
    for counted in reverse Int(shorten.to)..min(length + 1, rule.minimum) {
      whole.push(:shortened(counted))
    }
  }

  whole.first_where(role => is_in_window(rule, elapsed, minutes_for(rule, role)))
    else whole.first()
    else if has_part { Role.part(parts_taken) } else { Role.nothing }
}
