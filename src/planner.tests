import ./debts { Debt }
import ./history { History }
import ./samples { european, leg, tour_of, utc }
import ./tour { Stop }

const plenty = 100_000_000

fn timetable_of(tour: Tour) -> Timetable {
  :found(found) = plan(tour, plenty) else panic("no plan was found")
  found
}

fn owed_after(tour: Tour) -> List<Int> {
  timetable_of(tour).driver.ledger.owed.map(debt => Int(debt.minutes))
}

// A day of 13 hours, and then a night of this length.
fn with_night(minutes: Int, history: History = History { from: utc("2027-03-01 06:00") }) -> Tour {
  start = utc("2027-03-01 06:00")
  stops: List<Stop> = [
    Stop { ..leg(200, depart: start + 780 + minutes), work_on_arrival: 580 },
    leg(200),
  ]
  tour_of(stops, start, history)
}

test "a rest is only shortened if it must be, and by as little as possible" {
  expect owed_after(tour_of([leg(270), leg(270), leg(270)])) == []
  expect owed_after(with_night(660)) == []
  expect owed_after(with_night(613)) == [47]
  expect owed_after(with_night(540)) == [120]
  expect plan(with_night(539), plenty) is :impossible(_)
}

test "spare minutes repay a debt that isn't due yet" {
  debts = [Debt { source: :listed(0), minutes: 90, due: utc("2027-05-01 00:00") }]
  history = History { from: utc("2027-03-01 06:00"), debts }
  expect owed_after(with_night(750, history)) == []
  expect owed_after(with_night(629, history)) == [90, 31]
}

test "running out of effort isn't reported as there being no plan" {
  expect plan(with_night(each(539, 660)), 100) is :gave_up(:effort)
}

test "a tour with no fixed times can be shown to have no plan" {
  stops: List<Stop> = [leg(100), leg(270, :only_break), leg(270, :only_break), leg(1)]
  expect plan(tour_of(stops), plenty) is :impossible(DeadEnd { stop: 3, .. })
}

test "a long tour waits for the two-week total to fall" {
  timetable = timetable_of(tour_of(List.filled(60, leg(135))))
  expect timetable.rows.filter(row => row.activity is :drive).sum(row => row.end - row.start)
    == 8100
  expect timetable.end > european().weeks.end(european().weeks.containing(utc("2027-03-09 00:00")))
}
