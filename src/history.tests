import ./samples { european, utc }

const monday = "2027-03-01 06:00"

fn replay(steps: [(Activity, Int)], debts: List<Debt> = []) -> Opening {
  var periods = List<Period>(), until = utc(monday)
  for (activity, minutes) in steps {
    until += minutes
    periods.push(Period { activity, until })
  }

  History { from: utc(monday), periods, debts }.replay(european())
}

fn owed(steps: [(Activity, Int)]) -> List<Int> {
  replay(steps).driver.ledger.owed.map(debt => Int(debt.minutes))
}

test "rests are judged by their length, and those that touch are one" {
  opening = replay([(:drive, 200), (:rest(none), 300), (:rest(none), 360), (:drive, 100)])
  expect opening.driver.totals == driver.Totals { continuous: 100, daily: 100, week: 300 }
  expect opening.breaches == []
}

test "a rest at the end is left for the plan" {
  opening = replay([(:drive, 200), (:rest(none), 700)])
  expect opening.rested == 700 and opening.driver.totals.daily == 200
}

test "a short rest counts as shortened only if it was recorded so" {
  expect replay([(:drive, 200), (:rest(none), 600), (:work, 1)]).driver.totals.daily == 200
  expect replay([(:drive, 200), (:rest(:daily), 600), (:work, 1)]).driver.totals.daily == 0
  expect owed([(:drive, 200), (:rest(:daily), 600), (:work, 1)]) == [60]
  expect owed([(:drive, 200), (:rest(:weekly), 1500), (:work, 1)]) == [1200]
  expect replay([(:drive, 200), (:rest(:weekly), 1439), (:work, 1)]) fails TooShort { period: 1 }
}

test "only the part of a rest that's in its window counts" {
  expect owed([(:work, 840), (:rest(none), 700), (:work, 1)]) == [60]
}

test "spare minutes repay a debt, but those of a weekly rest aren't spare" {
  short: List<(Activity, Int)> = [(:work, 60), (:rest(:weekly), 1440), (:work, 60)]
  expect owed(short + [(:rest(none), 1919), (:work, 1)]) == [1260]
  expect owed(short + [(:rest(none), 1920), (:work, 1)]) == []
  expect owed(short + [(:rest(none), 2700), (:work, 1)]) == [1260]
  expect owed(short + [(:rest(:daily), 2700), (:work, 1)]) == []
}

test "a listed debt is still owed after a long rest in the history" {
  debt = Debt { source: :listed(0), minutes: 60, due: utc("2027-04-01 00:00") }
  expect replay([(:work, 60), (:rest(none), 900), (:work, 1)], [debt]).driver.ledger.owed == [debt]
}

test "a past breach is kept apart, and its minutes still count" {
  opening = replay([(:drive, 300)])
  expect opening.breaches.map(breach => breach.rule) == [:continuous_driving]
  expect opening.driver.breaches == [] and opening.driver.totals.continuous == 300
}
