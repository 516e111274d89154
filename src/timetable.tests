import random
import ./model
import ./moves
import ./search
import ./worlds
import ./history { History, Period }
import ./samples { leg, plenty, tour_of, utc }
import ./tour { Stop }

fn off(lengths: [Int]) -> Plan { lengths.map(length => Rest { length }) }

fn daily_rest() -> Rest { Rest { length: 660, roles: Roles { daily: :full } } }

test "rows follow one another, with running totals" {
  tour = tour_of([Stop { ..leg(200), work_on_arrival: 5, work_before_leaving: 10 }, leg(100)])
  rows = follow(tour, off([0, 45, 0])).rows
  expect rows.map(row => row.end - row.start) == [200, 5, 45, 10, 100]
  expect rows.map(row => row.totals.continuous) == [200, 200, 0, 0, 100]
  expect rows.map(row => row.totals.daily) == [200, 200, 200, 200, 300]
  expect follow(tour, off([0, 44, 0])) fails :breach(Breach { rule: :continuous_driving, .. })
}

test "a fixed departure is kept to the minute, and so is a latest arrival" {
  tour = tour_of([leg(60, depart: utc("2027-03-01 08:00")), leg(60)])
  expect follow(tour, off([0, 60, 0])).end == utc("2027-03-01 09:00")
  expect follow(tour, off([0, each(59, 61), 0])) fails :wrong_departure(1)

  hurried = tour_of([Stop { ..leg(60), arrive_by: utc("2027-03-01 07:00") }])
  expect follow(hurried, off([0, 0])).rows.size == 1
  expect follow(hurried, off([1, 0])) fails :late_arrival(1)
}

test "waiting where no rest is allowed isn't a break" {
  tour = tour_of([leg(200, :no_rest, utc("2027-03-01 11:00")), leg(100)])
  expect follow(tour, off([0, 0, 0])) fails :breach(Breach { rule: :continuous_driving, .. })
  expect follow(tour, off([0, 100, 0])) fails :no_rest_here(1)
}

test "a place for breaks isn't a place for the night" {
  tour = tour_of([leg(200, :only_break), leg(100)])
  expect follow(tour, [Rest {}, daily_rest(), Rest {}]) fails :no_rest_here(1)
}

test "the place decides whether a break may repay a debt" {
  debts = [Debt { source: :listed(0), minutes: 30, due: utc("2027-05-01 00:00") }]
  history = History { from: utc("2027-03-01 06:00"), debts }
  repaying: Plan = [Rest {}, Rest { length: 570, repays: [:listed(0)] }, Rest {}]

  hotel = tour_of([leg(60, each(:daily, :weekly)), leg(60)], history: history)
  expect follow(hotel, repaying).driver.ledger.owed == []

  services = tour_of([leg(60, :only_break), leg(60)], history: history)
  expect follow(services, repaying) fails :no_repayment_here(1)
  expect follow(services, off([0, 570, 0])).driver.ledger.owed == debts
}

test "the history's last rest runs on, and may already be late" {
  periods = [
    Period { activity: :work, until: utc("2027-03-01 22:00") },
    Period { activity: :rest(none), until: utc("2027-03-02 03:00") },
  ]
  tour = tour_of([leg(60)], history: History { from: utc("2027-03-01 06:00"), periods })
  timetable = follow(tour, [daily_rest(), Rest {}])
  expect timetable.end == utc("2027-03-02 10:00")
  expect timetable.past_breaches.map(breach => breach.rule) == [:rest_in_time(:daily)]
  expect follow(tour, off([299, 0])) fails :wrong_departure(0)
  expect follow(tour, off([300, 0])) fails :breach(Breach { rule: :rest_in_time(:daily), .. })
}

test "the model agrees on which plans are legal, around plans that the search proposes" {
  (unit, world_count) = each((1, 600), (1260, 60))
  variety = each(worlds.Variety.all)
  var rng = random.new(1), legal = 0, illegal = 0
  for seed in 0..world_count {
    world = worlds.world(seed, unit, variety)
    var budget = moves.Budget { left: plenty }
    settings = moves.Settings { mode: :lenient, width: 16, bands: 1 }
    :plan(proposed) = search.run(world.tour, settings, edit budget).ending else continue
    var plan = proposed
    for _ in 0..60 {
      var changed = copy plan
      worlds.nudge(edit changed, edit rng, unit)
      is_legal = (follow(world.tour, changed).rows.size > 0) catch _ { false }
      expect (seed, changed, is_legal) == (seed, changed, model.is_legal(world, changed))
      if is_legal { legal += 1 } else { illegal += 1 }
      if is_legal { plan = changed }
    }
  }

  expect legal > world_count and illegal > world_count
}
