// Works out what the driver's recent history leaves for the tour.
import ./clock { Instant }
import ./debts { Debt, Occasion }
import ./driver { Breach, Driver, Rest }
import ./rules { Kind, Level, Role, Roles, Rules }

// A rest may say what it was recorded as. One that doesn't is judged by its length.
pub type Activity = drive | work | rest(Level?)

pub data Period { activity: Activity, until: Instant }

// The driver is fully rested at `from`. `debts` are owed besides any that the periods create.
pub data History { from: Instant, periods: List<Period> = [], debts: List<Debt> = [] }
  where every i in 0..periods.size {
    periods[i].until > if i == 0 { from } else { periods[i - 1].until }
  }

// A rest at the end of the history runs on into the tour, so it's the plan that says what it
// counts as. `driver` stands at the start of that rest, which has lasted `rested` minutes so far.
pub data Opening { driver: Driver, rested: Int, breaches: List<Breach> }
  where driver.has_worked or driver.is_fully_rested()

// The rest that ends with this period is too short for what it was recorded as. One that comes
// before any work can't even be a shortened rest or a part, since the driver starts fully rested.
pub data TooShort { period: Size, is_before_work: Bool = false }

pub fn History.replay(self, rules: Rules) -> Opening {
  @check_first_rest(rules)
  var driver = Driver.rested(rules, @from), rested = 0, recorded: Level? = none
  for index, period in @periods {
    if period.activity is :rest(level) {
      rested = period.until - driver.now
      recorded = level else recorded
      continue
    }

    if rested > 0 {
      roles = roles_of(driver, rules, rested, recorded) else fail TooShort { period: index - 1 }
      take_rest(edit driver, rules, :history(index - 1), Rest { length: rested, roles })
    }

    rested = 0
    recorded = none
    minutes = period.until - driver.now
    if period.activity is :drive {
      driver.drive(rules, minutes)
    } else {
      driver.work(rules, minutes)
    }
  }

  for debt in @debts { driver.ledger.incur(debt) }
  breaches = replace(edit driver.breaches, [])
  Opening { driver, rested, breaches }
}

// Time off before any work leaves the driver fully rested, so it mustn't be recorded as less.
fn History.check_first_rest(self, rules: Rules) {
  var recorded: Level? = none, count = 0
  for period in @periods {
    :rest(level) = period.activity else break
    recorded = level else recorded
    count += 1
  }

  kind = Kind.all.first_where(each => recorded == each.level()) else return
  if @periods[count - 1].until - @from < rules.rest(kind).minimum {
    fail TooShort { period: count - 1, is_before_work: true }
  }
}

// The rest's spare minutes repay each debt that fits, the most urgent first.
fn take_rest(edit driver: Driver, rules: Rules, occasion: Occasion, take rest: Rest) {
  var spare = rest.length - rules.repayment_start(rules.need(rest.roles))
  for debt in driver.ledger.by_deadline() {
    if debt.minutes > spare { continue }
    spare -= debt.minutes
    rest.repays.push(debt.source)
  }

  driver.rest(rules, occasion, rest)
}

// Returns none if the rest can't be what it was recorded as.
fn roles_of(driver: Driver, rules: Rules, length: Int, recorded: Level?) -> Roles? {
  var roles = Roles {}
  if not driver.has_worked { return roles }
  for kind in Kind.all {
    if recorded is some(level) and not level.covers(kind) { continue }
    is_recorded = recorded == kind.level()
    roles.of(kind) = role_of(driver, rules, kind, length, is_recorded)
    if is_recorded and roles.of(kind) is :nothing { return none }
  }

  roles
}

// A rest that's too short or too late is taken as reduced if it can be. Failing that, it's taken as
// shortened if it was recorded as this kind, or if it's long enough but runs past its window.
fn role_of(driver: Driver, rules: Rules, kind: Kind, length: Int, is_recorded: Bool) -> Role {
  rule = rules.rest(kind)
  cycle = driver.cycle(kind)
  elapsed = driver.now - cycle.since
  best = rule.unshortened_roles(cycle.parts_taken).last_where(role => rule.need(role) <= length)
    else Role.nothing
  is_complete = best.completes(rule.split)
  if is_complete and elapsed <= rule.window(rule.need(best)) { return best }
  if rule.can_reduce(driver.reduced_rests) {
    need = rule.need(:reduced)
    if need <= length and elapsed <= rule.window(need) { return :reduced }
  }

  shorten = rule.shorten else return best

  longest = min(length, rule.minimum - 1)
  in_window = if rule.finish_within is some(finish) {
    min(longest, finish - elapsed)
  } else {
    longest
  }

  is_in_time = in_window >= shorten.to and elapsed <= rule.window(in_window)
  if is_in_time and (is_complete or is_recorded) { return :shortened(in_window) }
  if is_recorded and not is_complete and longest >= shorten.to { return :shortened(longest) }
  best
}
