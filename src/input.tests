import random
import time
import ./clock_model { offset_text, time_text }
import ./driver { Rest }
import ./planner
import ./rules { Roles }
import ./samples { plenty, utc }
import ./timetable { Plan, Row, Timetable, plan_of }
import ./worlds { World }

const alps: [u8] = embed "../examples/alps.json"

// Returns the complaint about the example, once some of its text has been replaced.
fn complaint(from: Str, to: Str) -> Text {
  _ = read_tour(alps.replace(from, to)) catch e { return "{e.path}: {e.reason}" }
  "accepted"
}

test "each time is read in its own zone" {
  tour = read_tour(alps)
  expect tour.start() == utc("2027-03-27 06:00") and tour.opening.rested == 18 * 60
  expect tour.opening.driver.totals.week == 690
  expect tour.stops[1].depart == utc("2027-03-27 09:00")
  expect tour.stops[5].depart == utc("2027-03-28 06:00")
  expect tour.stops[..4].map(stop => stop.allows) == [:weekly, :only_break, :no_rest, :only_break]
}

test "a mistake in a time or a zone is named" {
  expect complaint("03-28 08:00", "03-28 02:30")
    == "stops[5].depart: 2027-03-28 02:30 in CET never happens, since the clocks skip it"
  expect complaint("03-28 08:00", "03-28")
    == "stops[5].depart: must be a local time such as 2027-03-28 08:30"
  expect complaint(`"name": "CET"`, `"name": "UK"`)
    == "zones[1].name: is already the name of a zone"
  expect complaint(`"name": "CET"`, `"name": "CE"`)
    == `stops[2].zone: "CET" isn't in the table of zones`
  expect complaint("01:00Z", "01:00")
    .starts_with("zones[0].changes[0].at: must be a time with an offset")
  expect complaint(`"+01:00"}]`, `"+01:00"}, {"at": "2027-03-28 02:00+01:00", "offset": "Z"}]`)
    == "zones[0].changes[1].at: must be after the change before it"
}

test "a history has no gaps, and its rests are what they say" {
  expect complaint(`"start": "2027-03-27 06:00"`, `"start": "2027-03-27 06:01"`)
    == "start: must be when the history ends, which is Sat 2027-03-27 06:00 +00:00"
  expect complaint("03-24 12:30", "03-24 08:00")
    == "history.periods[2].until: must be after the period begins"
  expect complaint(`03-24 08:00"`, `03-24 08:00", "counts_as": "weekly"`)
    == "history.periods[1].counts_as: the rest is too short to count as that under these rules"
  expect complaint(`03-24 12:30"`, `03-24 12:30", "counts_as": "daily"`)
    == "history.periods[2].counts_as: is for a rest, and must be break, reduced, daily or weekly"
}

// The example's history, with a rest put before its first work, or in place of all its periods.
fn with_first_rest(from: Str, counts_as: Mark?, is_alone: Bool) -> Text {
  var file = json.decode_strict<File>(alps) catch _ { panic("the example is valid") }
  edit past = file.history else panic("the example has a history")
  past.periods.insert(0, PeriodEntry { activity: :rest, until: past.from, counts_as })
  if is_alone {
    past.periods.truncate(1)
    file.start = past.from
  }

  past.from = from
  _ = read_tour(json.encode(file)) catch e { return "{e.path}: {e.reason}" }
  "accepted"
}

test "a history can't begin with a shortened rest, whose debt would be lost" {
  is_alone = each(false, true)
  expect with_first_rest("2027-03-21 11:00", :weekly, is_alone) == "accepted"
  expect with_first_rest("2027-03-21 11:01", none, is_alone) == "accepted"
  expect with_first_rest("2027-03-21 11:01", :weekly, is_alone)
    == "history.periods[0].counts_as: a short rest can't come first, since the driver is taken to "
      + "be fully rested. Begin the history earlier, or list the debt in history.debts"
}

test "only a past rest can be marked as reduced, and only if the rules and the history allow it" {
  marked = alps.replace(`03-24 08:00"`, `03-24 08:00", "counts_as": "reduced"`)
  expect read_tour(marked) fails Invalid {
    path: "history.periods[1].counts_as",
    reason: "can't be reduced, since rules.daily_rest has no reduce",
  }

  expect read_tour(
    marked.replace(`"minimum": 660`, `"minimum": 660, "reduce": {"to": 540, "times": 0}`)
  ) fails Invalid {
    path: "history.periods[1].counts_as",
    reason: "no reduced rest was left by then",
  }

  expect complaint(`03-24 08:00"`, `03-24 08:00", "counts_as": "none"`)
    == "history.periods[1].counts_as: must be break, reduced, daily or weekly"
  expect complaint(`"allows": "break"`, `"allows": "reduced"`)
    == "stops[1].allows: must be none, break, daily or weekly"
}

test "a rule that's missing, misspelled or absurd is refused" {
  expect complaint(`, "two_weeks": 5400`, "").starts_with("rules.driving.two_weeks:")
  expect complaint(`"repayment_after"`, `"repayment"`).starts_with("rules.repayment:")
  expect complaint(`"daily": 540`, `"daily": -1`).starts_with("rules.driving.daily:")
  expect complaint(`"00:00"`, `"0:00"`) == "rules.week_starts.time: must be a time such as 00:00"
  expect complaint("[15, 30]", "[15]") == "rules.breaks.split: needs at least two parts"
  expect complaint(`"to": 1440`, `"to": 2700`)
    == "rules.weekly_rest: shorten.to must be less than the minimum"
  expect complaint(`"start_within": 8640,`, "")
    == "rules.weekly_rest: needs start_within or finish_within"
}

fn with_extend(fields: Str) -> Text {
  complaint(`"daily": 540`, `"daily": 540, "extend": {` + fields + "}")
}

test "an extended day is longer than the others, and is allowed a whole number of times" {
  expect with_extend(`"to": 541, "times": ` + each("0", "9000000000")) == "accepted"
  expect with_extend(`"to": 540, "times": 2`) == "rules.driving: extend.to must be more than daily"
  expect with_extend(`"times": 2`).starts_with("rules.driving.extend.to:")
  expect with_extend(`"to": 600` + each("", `, "times": -1`, `, "times": 1.5`, `, "times": "2"`))
    .starts_with("rules.driving.extend.times:")
}

fn with_reduce(fields: Str, after: Str = `"minimum": 660`) -> Text {
  complaint(after, after + `, "reduce": {` + fields + "}")
}

test "only a daily rest may be reduced, and to less than its minimum" {
  expect with_reduce(`"times": 0, "to": ` + each("1", "659")) == "accepted"
  expect with_reduce(`"to": 660, "times": 3`)
    == "rules.daily_rest: reduce.to must be less than the minimum"
  expect with_reduce(`"to": 0, "times": 3`).starts_with("rules.daily_rest.reduce.to:")
  expect with_reduce(`"to": 540, "times": -1`).starts_with("rules.daily_rest.reduce.times:")
  expect with_reduce(`"to": 540, "times": 3`, `"minimum": 2700`)
    == "rules.weekly_rest.reduce: only applies to daily_rest"
}

fn with_quiet_hours(value: Str) -> Text {
  complaint(`"stops"`, `"quiet_hours": ` + value + `, "stops"`)
}

test "quiet hours are two different times of day" {
  night = alps.replace(`"stops"`, `"quiet_hours": {"from": "23:59", "until": "00:00"}, "stops"`)
  expect read_tour(night).quiet_hours == QuietHours { from: 1439, until: 0 }
  expect read_tour(alps).quiet_hours is none
  expect with_quiet_hours(`{"from": "07:00", "until": "07:00"}`)
    == "quiet_hours: from and until must differ"
  expect with_quiet_hours(`{"from": "22:00"}`).starts_with("quiet_hours.until:")
  expect with_quiet_hours(`{"until": "07:00"}`).starts_with("quiet_hours.from:")
  expect with_quiet_hours(`{"from": 22, "until": "07:00"}`).starts_with("quiet_hours.from:")
  expect with_quiet_hours(`{"from": "22:00", "until": "07:00", "zone": "UK"}`)
    .starts_with("quiet_hours.zone:")
  expect with_quiet_hours(`"22:00-07:00"`).starts_with("quiet_hours:")
}

test "quiet hours are written like the time at which weeks begin" {
  wrong = json.quote(each("", "7:00", "24:00", "07:60", "07:00:00", "07:00Z"))
  expect with_quiet_hours(`{"until": "07:00", "from": ` + wrong + "}")
    == "quiet_hours.from: must be a time such as 00:00"
  expect with_quiet_hours(`{"from": "22:00", "until": ` + wrong + "}")
    == "quiet_hours.until: must be a time such as 00:00"
}

test "a stop only has the fields that apply to it" {
  expect complaint(`"drive": 35, `, "") == "stops[2].drive: is needed"
  expect complaint(`"London",`, `"London", "drive": 5,`)
    == "stops[0].drive: doesn't apply to the first stop"
  expect complaint(`"Milan",`, `"Milan", "depart": "2027-04-01 00:00",`)
    == "stops[8].depart: doesn't apply to the last stop"
}

test "work or a fixed time that the plan would leave out is refused" {
  expect complaint(`"London",`, `"London", "work_on_arrival": 5,`)
    == "stops[0].work_on_arrival: doesn't apply to the first stop"
  expect complaint(`"London",`, `"London", "arrive_by": "2027-03-27 06:00",`)
    == "stops[0].arrive_by: doesn't apply to the first stop"
  expect complaint(`"Milan",`, `"Milan", "work_before_leaving": 5,`)
    == "stops[8].work_before_leaving: doesn't apply to the last stop"
  expect complaint(`"Milan",`, `"Milan", "allows": "daily",`)
    == "stops[8].allows: the first and last stops allow every rest"
}

test "a tour needs two stops, and with no history its driver is fully rested" {
  var file = json.decode_strict<File>(alps)
  file.history = none
  tour = read_tour(json.encode(file))
  expect tour.start() == utc("2027-03-27 06:00") and not tour.opening.driver.has_worked
  expect tour.opening.driver.totals.two_weeks() == 0 and tour.opening.driver.ledger.owed == []

  file.stops.truncate(each(0, 1))
  expect read_tour(json.encode(file)) fails Invalid {
    path: "stops",
    reason: "needs at least two stops",
  }
}

test "damaged input is read or refused, with no panic" (position: u16, byte: u8) {
  var damaged = copy alps
  damaged[Int(position) % alps.size] = byte
  _ = read_tour(damaged) catch _ { return }
}

// Writes a local time as a planner would, with an offset only if the clocks show it twice.
fn local(zone: Zone, at: Instant) -> Text {
  offset = clock_model.offset(zone, at)
  is_repeated = clock_model.instants(zone, at + offset).size > 1
  time_text(at + offset) + if is_repeated { " {offset_text(offset)}" } else { "" }
}

fn zone_entry(zone: Zone) -> ZoneEntry {
  changes = zone.changes.map(change => {
    ChangeEntry { at: "{time_text(change.at)}Z", offset: offset_text(change.offset) }
  })

  ZoneEntry { name: zone.name, offset: offset_text(zone.offset), changes }
}

fn rules_entry(rules: Rules) -> RulesEntry {
  first = rules.weeks.first
  day = Weekday.all[time.date(Moment.from_seconds(first * 60)).weekday() - 1]
  RulesEntry {
    driving: rules.driving,
    week_starts: WeekEntry { day, time: time_text(first)[11..], zone: rules.weeks.zone.name },
    breaks: rules.breaks,
    daily_rest: rules.daily_rest,
    weekly_rest: rules.weekly_rest,
    repayment_after: rules.repayment_after,
  }
}

// The history is kept in the last zone, and the driver crosses a border in each period.
fn history_entry(past: History, zones: [Zone]) -> HistoryEntry {
  home = zones[zones.size - 1]
  var periods = List<PeriodEntry>()
  for index, period in past.periods {
    zone = zones[index % zones.size]
    (activity, counts_as): (Doing, Mark?) = match period.activity {
      :drive => (:drive, none)
      :work => (:work, none)
      :rest(mark) => (:rest, mark)
    }

    periods.push(PeriodEntry {
      activity,
      until: local(zone, period.until),
      zone: if zone == home { none } else { zone.name },
      counts_as,
    })
  }

  debts = past.debts.map(debt => DebtEntry { minutes: debt.minutes, due: local(home, debt.due) })
  HistoryEntry { from: local(home, past.from), zone: home.name, periods, debts }
}

fn stop_entry(stop: Stop, zone: Zone) -> StopEntry {
  StopEntry {
    place: stop.place,
    zone: zone.name,
    drive: Length.of(stop.drive),
    allows: if stop.allows is :no_rest { none } else { stop.allows },
    work_on_arrival: if stop.work_on_arrival == 0 { none } else { stop.work_on_arrival },
    work_before_leaving: if stop.work_before_leaving == 0 {
      none
    } else {
      stop.work_before_leaving
    },
    arrive_by: stop.arrive_by.map(at => local(zone, at)),
    depart: stop.depart.map(at => local(zone, at)),
  }
}

fn file_of(world: World) -> File {
  zones = world.tour.zones
  File {
    zones: zones.map(zone => zone_entry(zone)),
    rules: rules_entry(world.tour.rules),
    history: history_entry(world.history, zones),
    start: local(zones[world.tour.stops[0].zone], world.past.tape.now()),
    stops: world.tour.stops.map(stop => stop_entry(stop, zones[stop.zone])),
  }
}

test "a random tour that's written in local times is read back to the minute" {
  (unit, count) = each((1, 500), (20, 200), (1260, 50))
  variety = each(worlds.Variety.varied, worlds.Variety.with_allowances)
  for seed in 0..count {
    world = worlds.world(seed, unit, variety)
    expect (seed, read_tour(json.encode(file_of(world)))) == (seed, world.tour)
  }
}

// Writes a row as a period of history, with a rest marked as what the timetable shows.
fn period_text(zone: Zone, row: Row) -> Text {
  doing = match row.activity {
    :drive => `"drive"`
    :work | :wait => `"work"`
    :rest(off) if off.roles.weekly is not :nothing => `"rest", "counts_as": "weekly"`
    :rest(off) if off.roles.daily is :reduced => `"rest", "counts_as": "reduced"`
    :rest(off) if off.roles.daily is :full => `"rest", "counts_as": "daily"`
    :rest(_) => `"rest", "counts_as": "break"`
  }

  "\{\"activity\": {doing}, \"until\": \"{local(zone, row.end)}\"}"
}

// Reads the input for the next tour of a driver who has followed the timetable.
fn opening_after(world: World, found: Timetable) -> history.Opening {
  zone = world.tour.zones[0]
  file = File { ..file_of(world), history: none, start: local(zone, found.end) }
  periods = found.rows.map(row => period_text(zone, row)).join(", ")
  past = """
    "history": \{"zone": "UTC", "from": "{local(zone, world.tour.start())}", "periods": [{periods}]}
    """
  read_tour(json.encode(file).replace(`"start":`, past + `, "start":`)).opening
}

// A mark names one kind of rest, and doesn't say which debt it repaid. A last rest isn't judged.
fn can_be_history(found: Timetable) -> Bool {
  ledger = found.driver.ledger
  ledger.owed.size + ledger.repaid.size <= 1 and found.rows.all(row => {
    :rest(off) = row.activity else return true
    row.end < found.end and (off.roles.weekly is :nothing or off.roles.daily is :full)
  })
}

// Shortens a weekly rest, and repays it in a reduced rest that's as long as a full one or longer.
fn owe_and_repay(edit plan: Plan, edit rng: random.Rng) {
  at = rng.below(plan.size - 1)
  owed = rng.between(2, 21)
  plan[at] = Rest {
    length: 45 - owed,
    roles: Roles { daily: :full, weekly: :shortened(45 - owed) },
  }

  plan[rng.between(at + 1, plan.size - 1)] = Rest {
    length: 9 + owed,
    roles: Roles { daily: :reduced },
    repays: [:shortened(:stop(at), :weekly)],
  }
}

test "a driver who follows a timetable is left as it says, once it's the history" {
  set_time_limit(300s)
  var reduced = 0, repaying = 0
  for seed in 0..5000 {
    var world = worlds.with_few_fixed_times(seed), rng = random.new(seed)
    world.tour.rules.daily_rest = RestRule {
      ..world.tour.rules.daily_rest,
      split: [],
      shorten: none,
    }

    tour = world.tour
    :found(first) = planner.plan(tour, plenty) else continue
    var plan = plan_of(first, tour)
    for turn in 0..100 {
      var changed = copy plan
      if turn < 10 {
        owe_and_repay(edit changed, edit rng)
      } else {
        worlds.nudge(edit changed, edit rng, 1)
      }

      found = timetable.follow(tour, changed) catch _ { continue }
      if replace(edit plan, changed) == plan or not can_be_history(found) { continue }

      opening = opening_after(world, found)
      (said, judged) = (found.driver, opening.driver)
      expect (seed, opening.breaches, judged.reduced_rests) == (seed, [], said.reduced_rests)
      expect (seed, judged.daily, judged.weekly) == (seed, said.daily, said.weekly)
      expect (seed, judged.ledger.owed.size <= said.ledger.owed.size) == (seed, true)
      reduced += plan.count(rest => rest.roles.daily is :reduced)
      repaying += plan.count(rest => rest.roles.daily is :reduced and not rest.repays.is_empty())
    }
  }

  expect reduced > 500 and repaying > 20
}
