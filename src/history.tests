import ./clock_model
import ./history_model
import ./marks { WrongMark }
import ./tape
import ./worlds
import ./samples { european, utc }

const monday = "2027-03-01 06:00"

fn replay(steps: [(Activity, Int)], debts: List<Debt> = [], rules: Rules = european()) -> Opening {
  var periods = List<Period>(), until = utc(monday)
  for (activity, minutes) in steps {
    until += minutes
    periods.push(Period { activity, until })
  }

  History { from: utc(monday), periods, debts }.replay(rules)
}

fn owed(steps: [(Activity, Int)]) -> List<Int> {
  replay(steps).driver.ledger.owed.map(debt => Int(debt.minutes))
}

test "rests are judged by their length, and those that touch are one" {
  opening = replay([(:drive, 200), (:rest(none), 300), (:rest(none), 360), (:drive, 100)])
  expect opening.driver.totals == driver.Totals { continuous: 100, daily: 100, week: 300 }
  expect opening.breaches == []
}

test "a rest at the end is left for the plan" {
  opening = replay([(:drive, 200), (:rest(none), 700)])
  expect opening.rested == 700 and opening.driver.totals.daily == 200
}

test "a short rest counts as shortened only if it's marked so" {
  expect replay([(:drive, 200), (:rest(none), 600), (:work, 1)]).driver.totals.daily == 200
  expect replay([(:drive, 200), (:rest(:daily), 600), (:work, 1)]).driver.totals.daily == 0
  expect owed([(:drive, 200), (:rest(:daily), 600), (:work, 1)]) == [60]
  expect owed([(:drive, 200), (:rest(:weekly), 1500), (:work, 1)]) == [1200]
  expect replay([(:drive, 200), (:rest(:weekly), 1439), (:work, 1)]) fails WrongMark {
    period: 1,
    mismatch: :too_short,
  }
}

test "only the part of a rest that's in its window counts" {
  expect owed([(:work, 840), (:rest(none), 700), (:work, 1)]) == [60]
}

test "spare minutes repay a debt, but those of a weekly rest aren't spare" {
  short: List<(Activity, Int)> = [(:work, 60), (:rest(:weekly), 1440), (:work, 60)]
  expect owed(short + [(:rest(none), 1919), (:work, 1)]) == [1260]
  expect owed(short + [(:rest(none), 1920), (:work, 1)]) == []
  expect owed(short + [(:rest(none), 2700), (:work, 1)]) == [1260]
  expect owed(short + [(:rest(:daily), 2700), (:work, 1)]) == []
}

test "a listed debt is still owed after a long rest in the history" {
  debt = Debt { source: :listed(0), minutes: 60, due: utc("2027-04-01 00:00") }
  expect replay([(:work, 60), (:rest(none), 900), (:work, 1)], [debt]).driver.ledger.owed == [debt]
}

test "a past breach is kept apart, and its minutes still count" {
  opening = replay([(:drive, 300)])
  expect opening.breaches.map(breach => breach.rule) == [:continuous_driving]
  expect opening.driver.breaches == [] and opening.driver.totals.continuous == 300
}

// Returns the rests reduced, the parts taken and the minutes owed, if one rest may be reduced.
fn with_one_reduction(steps: [(Activity, Int)]) -> (Int, Int, Int) {
  var allowing = european()
  allowing.daily_rest.reduce = rules.Allowance { to: 540, times: 1 }
  driver = replay(steps + [(:work, 1)], [], allowing).driver
  (
    driver.reduced_rests,
    driver.daily.parts_taken,
    driver.ledger.owed.sum(debt => Int(debt.minutes)),
  )
}

test "a short or late rest is reduced while one is left, rather than split or shortened" {
  expect with_one_reduction([(:work, 60), (:rest(each(none, :daily)), 540)]) == (1, 0, 0)
  expect with_one_reduction([(:work, each(781, 900)), (:rest(none), 700)]) == (1, 0, 0)
  expect with_one_reduction([(:work, each(780, 901)), (:rest(none), 700)]) == (0, 0, 0)
  expect with_one_reduction([(:work, 60), (:rest(:only_break), 540)]) == (0, 0, 0)
  expect with_one_reduction([(:work, 60), (:rest(none), 539)]) == (0, 1, 0)

  split: List<(Activity, Int)> = [(:work, 60), (:rest(none), 180), (:work, 60)]
  expect with_one_reduction(split + [(:rest(none), 540)]) == (0, 0, 0)

  spent: List<(Activity, Int)> = [(:work, 60), (:rest(none), 540), (:work, 60)]
  expect with_one_reduction(spent + [(:rest(none), 600)]) == (1, 1, 0)
  expect with_one_reduction(spent + [(:rest(:daily), 600)]) == (1, 0, 60)
  expect with_one_reduction(spent + [(:rest(:weekly), 1440)]) == (0, 0, 1260)
}

// Replays the steps under rules that allow three reduced rests.
fn reducing(steps: [(Activity, Int)]) -> Opening { replay(steps, [], samples.with_allowances()) }

test "a rest that's marked as reduced uses one, and is no weekly rest, however long it is" {
  opening = reducing([(:drive, 60), (:rest(:reduced), each(540, 660, 5000)), (:work, 1)])
  driver = opening.driver
  expect (driver.reduced_rests, driver.totals.daily, driver.weekly.since) == (1, 0, utc(monday))
  expect opening.breaches == []
}

test "a rest that's marked as reduced gets a warning if it was late" {
  (duty, warnings) = each((900, 0), (901, 1))
  opening = reducing([(:work, duty), (:rest(:reduced), 700), (:work, 1)])
  expect opening.driver.reduced_rests == 1
  expect opening.breaches.map(breach => breach.rule) == List.filled(warnings, :rest_in_time(:daily))
}

test "a reduced rest needs its length and one left, unless it's the plan's to judge" {
  night: List<(Activity, Int)> = [(:work, 60), (:rest(:reduced), 700)]
  four = night + night + night + night
  expect reducing(four).driver.reduced_rests == 3
  expect reducing(four + [(:work, 1)]) fails WrongMark { period: 7, mismatch: :none_left }

  short: List<(Activity, Int)> = [(:work, 60), (:rest(:reduced), 539)]
  expect reducing(short).driver.reduced_rests == 0
  expect reducing(short + [(:work, 1)]) fails WrongMark { period: 1, mismatch: :too_short }
  expect reducing(short + [(:rest(none), 1), (:work, 1)]).driver.reduced_rests == 1
}

test "a reduced rest needs a rule and earlier work, even at the end of the history" {
  after: List<(Activity, Int)> = if each(false, true) { [(:work, 1)] } else { [] }
  expect replay([(Activity.work, 60), (:rest(:reduced), 700)] + after) fails WrongMark {
    period: 1,
    mismatch: :no_reducing,
  }

  expect reducing([(Activity.rest(none), 60), (:rest(:reduced), 700)] + after) fails WrongMark {
    period: 1,
    mismatch: :reduced_before_work,
  }
}

test "of several wrong marks, one with no rule is named first, and then the earliest" {
  short_first: List<(Activity, Int)> = [(:rest(:weekly), 60), (:work, 60)]
  short: List<(Activity, Int)> = [(:work, 60), (:rest(:daily), 60)]
  reduced: List<(Activity, Int)> = [(:work, 60), (:rest(:reduced), 60), (:rest(:reduced), 60)]
  work: List<(Activity, Int)> = [(:work, 1)]
  expect replay(short_first + short + reduced) fails WrongMark { period: 5, mismatch: :no_reducing }
  expect reducing(short_first + short + reduced + work) fails WrongMark {
    period: 0,
    mismatch: :short_before_work,
  }

  expect reducing(short + reduced + work) fails WrongMark { period: 1, mismatch: :too_short }
}

test "a rest whose marks are wrong in two ways is refused for the same one each time" {
  first: List<(Activity, Int)> = [(:rest(:reduced), 60), (:rest(:reduced), 60), (:rest(:daily), 60)]
  expect replay(first) fails WrongMark { period: 0, mismatch: :no_reducing }
  expect reducing(first) fails WrongMark { period: 0, mismatch: :reduced_before_work }

  night: List<(Activity, Int)> = [(:work, 60), (:rest(:reduced), 700)]
  fourth: List<(Activity, Int)> = [
    (:work, 60),
    (:rest(:reduced), 60),
    (:rest(none), 60),
    (:work, 1),
  ]
  expect reducing(night + night + night + fourth) fails WrongMark {
    period: 8,
    mismatch: :too_short,
  }
}

fn in_order(breaches: [Breach]) -> List<Text> {
  breaches.map(breach => "{breach.at} {breach.rule}").sorted()
}

// Returns what's worth counting about the history, to show that the random ones reach every case.
fn agrees_with_the_model(
  seed: Int,
  unit: Int,
  variety: worlds.Variety,
  marks_reduced: Bool,
) -> List<Str> {
  rules = worlds.world(seed, unit, variety).tour.rules
  history = worlds.any_history(seed + 1_000_000, unit, marks_reduced)
  past = history_model.judge(rules, history) catch refused {
    expect history.replay(rules) fails WrongMark { period, .. } and period == refused.period
    return ["refused"]
  }

  opening = history.replay(rules)
  driver = opening.driver
  week = clock_model.week_of(rules.weeks, past.last_worked)
  expect (seed, driver.now, driver.week) == (seed, past.last_worked, week)
  expect (seed, opening.rested) == (seed, past.tape.now() - past.last_worked)
  expect (seed, driver.has_worked) == (seed, past.tape.has_worked_before(driver.now))
  expect (seed, driver.totals) == (seed, past.tape.totals(rules, driver.now, week))
  expect (seed, past.cycles) == (seed, Kind.all.map(kind => driver.cycle(kind)))
  expect (seed, driver.ledger.owed, driver.ledger.repaid) == (seed, past.owed, past.repaid)
  expect (seed, in_order(opening.breaches)) == (seed, in_order(past.breaches))

  extensions = past.tape.extensions(rules)
  expect (seed, driver.extended_days) == (seed, tape.in_same_week(rules, extensions, driver.now))
  expect (seed, driver.is_day_extended) == (seed, past.tape.is_extended(extensions, driver.now))
  left = (rules.daily_rest.reduce?.times else 0) - driver.reduced_rests
  expect (seed, left) == (seed, history_model.reductions_left(rules, :daily, past.rests))

  last_break = past.tape.breaks(rules).last_where(each => each.end <= driver.now)
  parts = if last_break is some(each) and each.role is :part(index) and not each.is_whole {
    index + 1
  } else {
    0
  }

  expect (seed, Int(driver.break_parts_taken)) == (seed, parts)

  cases: [(Str, Bool); 11] = [
    ("owed", past.owed.size > history.debts.size),
    ("repaid", not past.repaid.is_empty()),
    ("repaid late", past.breaches.any(breach => breach.rule is :repaid_in_time(_))),
    ("rested late", past.breaches.any(breach => breach.rule is :rest_in_time(_))),
    ("two weeks", past.breaches.any(breach => breach.rule is :two_week_driving)),
    ("split", past.cycles.any(cycle => cycle.parts_taken > 0)),
    ("reduced", driver.reduced_rests > 1),
    ("reduced weekly", past.rests.has(Roles { daily: :reduced, weekly: :full })),
    (
      "marked reduced",
      driver.reduced_rests > 0
        and history.periods.any(period => period.activity == :rest(:reduced)),
    ),
    ("extended", driver.is_day_extended),
    ("extended too far", past.breaches.any(breach => breach.rule is :extended_driving)),
  ]
  cases.filter(((_, is_reached)) => is_reached).map(((name, _)) => name)
}

test "the model agrees on random histories: their totals, rests, debts and breaches" {
  set_time_limit(120s)
  (variety, marks_reduced, cases) = each(
    (worlds.Variety.varied, false, 7),
    (worlds.Variety.with_allowances, false, 11),
    (worlds.Variety.with_allowances, true, 12),
  )
  var reached = Set<Text>()
  for (unit, count) in [(1, 4000), (20, 300), (630, 60)] {
    for seed in 0..count {
      for name in agrees_with_the_model(seed, unit, variety, marks_reduced) { reached.add(name) }
    }
  }

  expect reached.size == cases
}

// Returns how many of the history's rests are marked as a kind that they're too short for. Unless
// the history is refused, each has left a debt of all that's missing, or is the plan's to judge.
fn keeps_every_shortfall(seed: Int) -> Int {
  var rules = worlds.world(seed, 1, :varied).tour.rules
  rules.daily_rest.split = []
  rules.weekly_rest.split = []
  history = worlds.any_history(seed + 1_000_000, 1)
  opening = history.replay(rules) catch _ { return 0 }
  ledger = opening.driver.ledger
  debts = ledger.owed + ledger.repaid.map(repayment => repayment.debt)

  var short = 0, count = 0, now = history.from
  for run in history.periods.chunks_by(period => period.activity is :rest(_)) {
    start = replace(edit now, run[run.size - 1].until)
    count += run.size
    run_marks = run.filter_map(period => if period.activity is :rest(mark) { mark } else { none })
    kind = Kind.all.first_where(each => run_marks.last()?.name == each.name) else continue
    missing = rules.rest(kind).minimum - (now - start)
    if missing <= 0 { continue }

    short += 1
    is_left_to_plan = start > history.from and count == history.periods.size
    is_owed = debts.any(debt => {
      debt.source == :shortened(:history(count - 1), kind) and debt.minutes >= missing
    })

    expect (seed, is_owed or is_left_to_plan) == (seed, true)
  }

  short
}

test "what's missing from a marked rest is never forgotten" {
  expect List.filled_by(4000, seed => keeps_every_shortfall(seed)).sum() > 200
}
