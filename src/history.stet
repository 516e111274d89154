// Works out what the driver's recent history leaves for the tour.
import ./clock { Instant }
import ./debts { Debt }
import ./driver { Breach, Driver, Rest }
import ./marks { Mark, PastRest }
import ./rules { Kind, Roles, Rules }

pub type Activity = drive | work | rest(Mark?)

pub data Period { activity: Activity, until: Instant }

// The driver is fully rested at `from`. `debts` are owed besides any that the periods create.
pub data History { from: Instant, periods: List<Period> = [], debts: List<Debt> = [] }
  where every i in 0..periods.size {
    periods[i].until > if i == 0 { from } else { periods[i - 1].until }
  }

// A rest at the end of the history runs on into the tour, so it's the plan that says what it
// counts as. `driver` stands at the start of that rest, which has lasted `rested` minutes so far.
pub data Opening { driver: Driver, rested: Int, breaches: List<Breach> }
  where driver.has_worked or driver.is_fully_rested()

// Returns a breach for each kind of rest that's already late, whatever the plan does about it.
pub fn Opening.overdue_rests(self, rules: Rules) -> List<Breach> {
  overdue = Kind.all.filter(kind => @driver.is_overdue(rules, kind))
  overdue.map(kind => Breach { rule: :rest_in_time(kind), at: @driver.now })
}

// If several marks are wrong, this fails for a `reduced` that the rules don't allow at all, or else
// for the earliest.
pub fn History.replay(self, rules: Rules) -> Opening {
  stretches = @stretches()
  for stretch in stretches {
    if stretch is :rest(past) { past.check_rules(rules) }
  }

  var driver = Driver.rested(rules, @from), rested = 0
  for index, stretch in stretches {
    match stretch {
      :drive(minutes) => driver.drive(rules, minutes)
      :work(minutes) => driver.work(rules, minutes)
      :rest(past) => match past.judge(rules, driver, ends_history: index == stretches.size - 1) {
        some(roles) => take_rest(edit driver, rules, past, roles)
        none => rested = past.length
      }
    }
  }

  for debt in @debts { driver.ledger.incur(debt) }
  breaches = replace(edit driver.breaches, [])
  Opening { driver, rested, breaches }
}

// A period of duty with its minutes, or a whole rest.
type Stretch = drive(Int) | work(Int) | rest(PastRest)

// Returns the periods in order, with the rests that touch joined into one.
fn History.stretches(self) -> List<Stretch> {
  var found = List<Stretch>(), start = @from
  for index, period in @periods {
    minutes = period.until - start
    start = period.until
    match period.activity {
      :drive => found.push(:drive(minutes))
      :work => found.push(:work(minutes))
      :rest(mark) => if edit found.last() is some(:rest(past)) {
        past.marks.push(mark)
        past.length += minutes
      } else {
        found.push(:rest(PastRest { first_period: index, marks: [mark], length: minutes }))
      }
    }
  }

  found
}

// The rest's spare minutes repay each debt that fits, the most urgent first.
fn take_rest(edit driver: Driver, rules: Rules, past: PastRest, roles: Roles) {
  var rest = Rest { length: past.length, roles }
  var spare = rest.length - rules.repayment_start(rules.need(roles))
  for debt in driver.ledger.by_deadline() {
    if debt.minutes > spare { continue }
    spare -= debt.minutes
    rest.repays.push(debt.source)
  }

  driver.rest(rules, :history(past.last_period()), rest)
}
