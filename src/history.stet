// Works out what the driver's recent history leaves for the tour.
import json { Json }
import ./clock { Instant }
import ./debts { Debt, Occasion }
import ./driver { Breach, Driver, Rest }
import ./rules { Kind, Role, Roles, Rules }

// What a past rest was recorded as. One with no mark is judged by its length.
pub type Mark = only_break | reduced | daily | weekly

pub Mark is Json { only_break as "break" }

// Returns the kind of rest that the mark says was taken in full, in part or shortened.
table Mark.kind(self) -> Kind? {
  :only_break or :reduced => none
  :daily                  => :daily
  :weekly                 => :weekly
}

pub type Activity = drive | work | rest(Mark?)

pub data Period { activity: Activity, until: Instant }

// The driver is fully rested at `from`. `debts` are owed besides any that the periods create.
pub data History { from: Instant, periods: List<Period> = [], debts: List<Debt> = [] }
  where every i in 0..periods.size {
    periods[i].until > if i == 0 { from } else { periods[i - 1].until }
  }

// A rest at the end of the history runs on into the tour, so it's the plan that says what it
// counts as. `driver` stands at the start of that rest, which has lasted `rested` minutes so far.
pub data Opening { driver: Driver, rested: Int, breaches: List<Breach> }
  where driver.has_worked or driver.is_fully_rested()

// Returns a breach for each kind of rest that's already late, whatever the plan does about it.
pub fn Opening.overdue_rests(self, rules: Rules) -> List<Breach> {
  overdue = Kind.all.filter(kind => @driver.is_overdue(rules, kind))
  overdue.map(kind => Breach { rule: :rest_in_time(kind), at: @driver.now })
}

// A rest that comes before any work can't be shortened, reduced or a part, since the driver starts
// fully rested.
pub type Mismatch = too_short | short_before_work | reduced_before_work | no_reducing | none_left

// The rest in this period can't be what it was recorded as.
pub data WrongMark { period: Size, mismatch: Mismatch }

pub fn History.replay(self, rules: Rules) -> Opening {
  @check_reduced_marks(rules)
  @check_first_rest(rules)
  var driver = Driver.rested(rules, @from), rested = 0, recorded: Mark? = none
  for index, period in @periods {
    if period.activity is :rest(mark) {
      rested = period.until - driver.now
      recorded = mark else recorded
      continue
    }

    if rested > 0 {
      roles = roles_of(driver, rules, rested, recorded) catch mismatch {
        fail WrongMark { period: index - 1, mismatch }
      }

      take_rest(edit driver, rules, :history(index - 1), Rest { length: rested, roles })
    }

    rested = 0
    recorded = none
    minutes = period.until - driver.now
    if period.activity is :drive {
      driver.drive(rules, minutes)
    } else {
      driver.work(rules, minutes)
    }
  }

  for debt in @debts { driver.ledger.incur(debt) }
  breaches = replace(edit driver.breaches, [])
  Opening { driver, rested, breaches }
}

// These are wrong even on a rest that's left for the plan to judge.
fn History.check_reduced_marks(self, rules: Rules) {
  first = @periods.find_where(period => period.activity == :rest(:reduced)) else return
  if rules.daily_rest.reduce is none { fail WrongMark { period: first, mismatch: :no_reducing } }
  if @periods[..first].all(period => period.activity is :rest(_)) {
    fail WrongMark { period: first, mismatch: :reduced_before_work }
  }
}

// Time off before any work leaves the driver fully rested, so it mustn't be recorded as less.
fn History.check_first_rest(self, rules: Rules) {
  var recorded: Mark? = none, count = 0
  for period in @periods {
    :rest(mark) = period.activity else break
    recorded = mark else recorded
    count += 1
  }

  kind = recorded?.kind() else return
  if @periods[count - 1].until - @from < rules.rest(kind).minimum {
    fail WrongMark { period: count - 1, mismatch: :short_before_work }
  }
}

// The rest's spare minutes repay each debt that fits, the most urgent first.
fn take_rest(edit driver: Driver, rules: Rules, occasion: Occasion, take rest: Rest) {
  var spare = rest.length - rules.repayment_start(rules.need(rest.roles))
  for debt in driver.ledger.by_deadline() {
    if debt.minutes > spare { continue }
    spare -= debt.minutes
    rest.repays.push(debt.source)
  }

  driver.rest(rules, occasion, rest)
}

// Fails if the rest can't be what it was recorded as.
fn roles_of(driver: Driver, rules: Rules, length: Int, recorded: Mark?) -> Roles {
  var roles = Roles {}
  if not driver.has_worked or recorded is some(:only_break) { return roles }
  if recorded is some(:reduced) {
    if length < rules.daily_rest.need(:reduced) { fail Mismatch.too_short }
    if not rules.daily_rest.can_reduce(driver.reduced_rests) { fail Mismatch.none_left }
    return Roles { daily: :reduced }
  }

  for kind in Kind.all {
    if recorded is some(:daily) and kind is :weekly { continue }
    is_recorded = recorded?.kind() == kind
    roles.of(kind) = role_of(driver, rules, kind, length, is_recorded)
    if is_recorded and roles.of(kind) is :nothing { fail Mismatch.too_short }
  }

  roles
}

// A rest that's too short or too late is taken as reduced if it can be. Failing that, it's taken as
// shortened if it was recorded as this kind, or if it's long enough but runs past its window.
fn role_of(driver: Driver, rules: Rules, kind: Kind, length: Int, is_recorded: Bool) -> Role {
  rule = rules.rest(kind)
  cycle = driver.cycle(kind)
  elapsed = driver.now - cycle.since
  best = rule.unshortened_roles(cycle.parts_taken).last_where(role => rule.need(role) <= length)
    else Role.nothing
  is_complete = best.completes(rule.split)
  if is_complete and elapsed <= rule.window(rule.need(best)) { return best }
  if rule.can_reduce(driver.reduced_rests) {
    need = rule.need(:reduced)
    if need <= length and elapsed <= rule.window(need) { return :reduced }
  }

  shorten = rule.shorten else return best

  longest = min(length, rule.minimum - 1)
  in_window = if rule.finish_within is some(finish) {
    min(longest, finish - elapsed)
  } else {
    longest
  }

  is_in_time = in_window >= shorten.to and elapsed <= rule.window(in_window)
  if is_in_time and (is_complete or is_recorded) { return :shortened(in_window) }
  if is_recorded and not is_complete and longest >= shorten.to { return :shortened(longest) }
  best
}
