import ./aftermath
import ./rules { DrivingLimits }
import ./samples { european, utc, with_allowances }

type Step = drive(Int) | work(Int) | off(Int) | daily(Int, Role) | rest(Rest)

// Starts on a Monday morning, unless it's told otherwise.
fn after(steps: [Step], start: Str = "2027-03-01 06:00", rules: Rules = european()) -> Driver {
  var driver = Driver.rested(rules, utc(start))
  for index, step in steps {
    match step {
      :drive(minutes) => driver.drive(rules, minutes)
      :work(minutes) => driver.work(rules, minutes)
      :off(length) => driver.rest(rules, :stop(index), Rest { length })
      :daily(length, daily) =>
        driver.rest(rules, :stop(index), Rest { length, roles: Roles { daily } })
      :rest(rest) => driver.rest(rules, :stop(index), rest)
    }
  }

  driver
}

fn broken(steps: [Step]) -> List<Rule> { after(steps).breaches.map(breach => breach.rule) }

// Returns what's in the way of the rests after a tour that ends with these steps.
fn left_facing(steps: [Step]) -> Rule? {
  driver = after(steps)
  expect driver.breaches == []
  aftermath.obstacle(european(), driver, driver.now)
}

test "continuous driving ends with a break, or with its parts in order" {
  expect broken([:drive(270), :off(45), :drive(270)]) == []
  expect broken([:drive(270), :work(45), :drive(1)]) == [:continuous_driving]
  expect broken([:drive(100), :off(15), :drive(170), :off(30), :drive(270)]) == []
  expect broken([:drive(100), :off(30), :drive(170), :off(15), :drive(1)]) == [:continuous_driving]
  expect broken([:drive(10), :off(45), :drive(260), :off(30), :drive(11)]) == [:continuous_driving]
  expect broken([:off(15), :drive(270), :off(30), :drive(1)]) == [:continuous_driving]
}

test "daily driving ends with a daily rest, or with its last part" {
  day: List<Step> = [:drive(270), :daily(180, :part(0)), :drive(270)]
  expect broken(day + [:off(45), :drive(1)]) == [:daily_driving]
  expect broken(day + [:daily(540, :part(1)), :drive(270)]) == []
  expect broken([:drive(270), :daily(540, :part(1))]) == [:rest_as_counted]
  expect broken([:drive(270), :daily(659, :full)]) == [:rest_as_counted]
}

test "a daily rest has to fit in its window" {
  expect broken([:work(780), :daily(660, :full)]) == []
  expect broken([:work(781), :daily(2000, :full)]) == [:rest_in_time(:daily)]
  expect left_facing([:off(5000), :work(780)]) is none
  expect left_facing([:work(781)]) == :rest_in_time(:daily)
  expect left_facing([:work(781), :daily(659, :shortened(659)), :work(1)]) is none
}

test "driving is divided where the week ends" {
  driver = after([:drive(200)], start: "2027-03-28 21:00")
  expect driver.totals == Totals { continuous: 200, daily: 200, week: 140, last_week: 60 }
  expect after([:drive(200), :off(14 * 1440)]).totals.two_weeks() == 0

  driving = DrivingLimits { ..european().driving, weekly: 139, two_weeks: 199 }
  tight = after([:drive(200)], "2027-03-28 21:00", Rules { ..european(), driving })
  expect tight.breaches.map(breach => breach.rule) == [:weekly_driving, :two_week_driving]
}

test "a debt is repaid on top of a later rest, by its deadline" {
  source = Source.shortened(:stop(1), :daily)
  short: List<Step> = [:work(60), :daily(600, :shortened(600)), :work(60)]
  expect after(short).ledger.owed == [Debt { source, minutes: 60, due: utc("2027-03-04 17:00") }]

  repaying = Rest { length: 720, roles: Roles { daily: :full }, repays: [source] }
  expect broken(short + [:rest(repaying)]) == []
  expect after(short + [:rest(repaying)]).ledger.owed == []
  expect broken(short + [:rest(Rest { ..repaying, length: 719 })]) == [:rest_as_counted]

  expect broken(short + [:daily(3480, :full), :work(60), :rest(repaying)]) == []
  late = short + [:daily(3481, :full), :work(60), :rest(repaying)]
  expect broken(late) == [:repaid_in_time(source)]
  expect left_facing(short + [:daily(3601, :full), :work(60)]) == :repaid_in_time(source)
}

test "a rest can't repay its own debt" {
  own = Source.shortened(:stop(1), :daily)
  rest = Rest { length: 660, roles: Roles { daily: :shortened(540) }, repays: [own] }
  expect broken([:work(60), :rest(rest)]) == [:rest_as_counted]
}

fn broken_with_allowances(steps: [Step], start: Str = "2027-03-01 06:00") -> List<Rule> {
  after(steps, start, with_allowances()).breaches.map(breach => breach.rule)
}

// It takes 630 minutes, and ends with the driver ready to drive on.
const nine_hours: List<Step> = [:drive(270), :off(45), :drive(270), :off(45)]

// It takes 24 hours.
fn ten_hour_day() -> List<Step> { nine_hours + [:drive(30), :drive(30), :daily(750, :full)] }

test "a day may be extended twice in a week, and only so far" {
  two_days = ten_hour_day() + ten_hour_day()
  expect broken_with_allowances(two_days + nine_hours) == []
  expect broken_with_allowances(two_days + nine_hours + [:drive(each(1, 61))]) == [:daily_driving]
  expect broken_with_allowances(nine_hours + [:drive(61)]) == [:extended_driving]
}

test "an extended day is charged to the week of its first minute over the limit" {
  // The week ends on Sunday at 23:00 UTC.
  steps = ten_hour_day() + ten_hour_day() + nine_hours + [:drive(30)]
  expect broken_with_allowances(steps, "2027-03-05 12:30") == []
  expect after(steps, "2027-03-05 12:30", with_allowances()).extended_days == 1
  expect broken_with_allowances(steps, "2027-03-05 12:29") == [:daily_driving, :daily_driving]

  driver = after(ten_hour_day(), "2027-03-07 12:29", with_allowances())
  expect driver.breaches == [] and driver.extended_days == 0
}

test "three rests may be reduced, and a weekly rest can't be the fourth" {
  night: List<Step> = [:work(900), :daily(540, :reduced)]
  weekly: List<Step> = [
    :work(900),
    :rest(Rest { length: 2700, roles: Roles { daily: :reduced, weekly: :full } }),
  ]
  expect broken_with_allowances(night + night + weekly + night + night + night) == []
  expect broken_with_allowances(night + night + night + night) == [:rest_as_counted]
  expect broken_with_allowances(night + night + night + weekly) == [:rest_as_counted]
  expect broken_with_allowances([:work(901), :daily(540, :reduced)]) == [:rest_in_time(:daily)]
  expect broken_with_allowances([:work(900), :daily(539, :reduced)]) == [:rest_as_counted]
  expect broken(night) == [:rest_as_counted]
}

test "a rest isn't overdue while a reduced one is left and would be in time" {
  night: List<Step> = [:work(900), :daily(540, :reduced)]
  rules = with_allowances()
  expect not after(night + night + [:work(900)], rules: rules).is_overdue(rules, :daily)
  expect after(night + night + [:work(901)], rules: rules).is_overdue(rules, :daily)
  expect after(night + night + night + [:work(781)], rules: rules).is_overdue(rules, :daily)
}
