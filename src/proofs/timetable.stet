// Why following a plan gives legal rows: at each step, the driver is in just the state that the
// rows so far lead to.
part of timetable

spec fn Journey.is_on_course(self, tour: Tour) -> Bool {
  keeps_itinerary(tour, @rows) and progress(tour, @rows).now == @driver.now
}

spec fn Journey.is_at(self, tour: Tour, stop: Int) -> Bool {
  reached = progress(tour, @rows)
  @is_on_course(tour) and reached.stop == stop and reached.left == 0 and 0 <= stop < tour.stops.size
}

// Says whether the rows already have the rest at the stop that they've reached.
spec fn Journey.has_rested(self, tour: Tour) -> Bool { progress(tour, @rows).has_rested }

spec fn Journey.has_begun(self, tour: Tour) -> Bool {
  @driver.now >= tour.opening.driver.now + tour.opening.rested
}

// The rows so far keep the rules, and the driver agrees with them.
spec fn Journey.is_sound(self, tour: Tour) -> Bool {
  opaque

  keeps_limits(tour, @rows)
    and overdrives_no_week(tour, @rows)
    and has_tally(tour, @rows, @driver)
    and has_weekly_totals(tour, @rows, @driver)
    and overextends_no_week(tour, @rows)
    and has_extensions(tour, @rows, @driver)
    and reduces_few_rests(tour, @rows)
    and has_every_debt(tour, @rows, @driver.ledger)
    and repays_fairly(tour, @rows, @driver.ledger)
    and every kind: Kind {
      keeps_rests(tour, kind, @rows) and has_window(tour, kind, @rows, @driver)
    }
}

spec fn has_tally(tour: Tour, rows: [Row], driver: Driver) -> Bool {
  counted = tally(tour, rows)
  driver.totals.continuous == counted.continuous
    and driver.totals.daily == counted.daily
    and driver.is_day_extended == counted.is_extended
    and (not driver.is_day_extended or driver.totals.daily > tour.rules.driving.daily)
    and driver.reduced_rests == reductions(tour, rows)
    and driver.break_parts_taken == counted.break_parts
    and driver.has_worked == counted.has_worked
    and (driver.has_worked or driver.is_fully_rested())
}

spec fn has_weekly_totals(tour: Tour, rows: [Row], driver: Driver) -> Bool {
  tour.opening.driver.week <= driver.week <= week_of(tour.rules.weeks, driver.now)
    and driver.totals.week == driven_in(tour, rows, driver.week)
    and driver.totals.last_week == driven_in(tour, rows, driver.week - 1)
    and every later: Int {
      if later > driver.week { toured_in(tour, rows, later) == 0 }
    }
}

spec fn has_extensions(tour: Tour, rows: [Row], driver: Driver) -> Bool {
  every week: Int {
    if week >= driver.week {
      driver.extended_in(week)
        == tour.opening.driver.extended_in(week) + extensions_in(tour, rows, week)
    }
  }
}

spec fn has_window(tour: Tour, kind: Kind, rows: [Row], driver: Driver) -> Bool {
  open = window(tour, kind, rows)
  driver.cycle(kind).since == open.since and driver.cycle(kind).parts_taken == open.parts_taken
}

// What the Driver's claims say of the step that a row records.
spec fn is_step(tour: Tour, before: Driver, row: Row, after: Driver) -> Bool {
  rules = tour.rules
  driven = if row.activity is :drive { row.end - row.start } else { 0 }
  row.start == before.now
    and row.end == after.now
    and row.start < row.end
    and row.totals == after.totals
    and after.week == week_of(rules.weeks, if row.activity is :drive { row.start } else { row.end })
    and after.has_weeks_of(before, driven)
    and (if row.activity is :drive {
      row.end <= week_start(rules.weeks, after.week + 1)
        and is_within(after.totals, rules.driving, after.is_day_extended)
    })
    and if row.activity is :rest(time_off) {
      is_rest_step(tour, before, row.stop, time_off.roles, after)
    } else {
      after.has_worked
        and after.has_rests_of(before)
        and after.has_extensions_after(before, rules, driven)
        and after.totals.continuous == before.totals.continuous + driven
        and after.totals.daily == before.totals.daily + driven
    }
}

// The same, for a rest, which has no row if it has no length.
spec fn is_rest_step(tour: Tour, before: Driver, at: Size, roles: Roles, after: Driver) -> Bool {
  taken = Taken { occasion: :stop(at), roles, start: before.now, end: after.now }
  after.has_worked == before.has_worked
    and has_settled(tour, before.ledger, taken, after.ledger)
    and after.has_totals_after(before, tour.rules, roles)
    and every kind: Kind {
      cycle = before.cycle(kind)
      after.has_counted(before, tour.rules, kind, roles)
        and if before.is_late_for(tour.rules, kind, roles) {
          before.now == tour.opening.driver.now
            and is_too_late(
              rule_for(tour.rules, kind),
              before.now - cycle.since,
              cycle.parts_taken,
              before.reduced_rests,
            )
        }
    }
}

spec fn has_settled(tour: Tour, before: Ledger, rest: Taken, after: Ledger) -> Bool {
  before.repaid.is_prefix_of(after.repaid)
    and every index in before.repaid.size..after.repaid.size {
      repayment = after.repaid[index]
      rest.has_room_for(tour.rules, repayment)
        and repayment.end <= repayment.debt.due
        and rest.occasion is :stop(at)
        and has_bed(tour, at)
    }
    and every debt: Debt {
      after.entries(debt)
        == before.entries(debt) + if rest.leaves(tour.rules, debt) { 1 } else { 0 }
    }
}

proof fn stays_sound(tour: Tour, before: Journey, after: Journey) {
  require before.is_sound(tour)
  require after.rows.last() is some(row)
    and after.rows == before.rows + [row]
    and is_step(tour, before.driver, row, after.driver)
  claim after.is_sound(tour)

  row = after.rows[after.rows.size - 1]
  keeps_weekly_totals(tour, before.rows, before.driver, row, after.driver)
  keeps_tally(tour, before.rows, before.driver, row, after.driver)
  keeps_extensions(tour, before.rows, before.driver, row, after.driver)
  keeps_reductions(tour, before.rows, row)
  keeps_ledger(tour, before.rows, before.driver.ledger, row, after.driver.ledger)
  keeps_window(tour, :daily, before.rows, before.driver, row, after.driver)
  keeps_window(tour, :weekly, before.rows, before.driver, row, after.driver)
}

// A rest of no length has no row, and can only turn the week.
proof fn stays_sound_without_a_row(
  tour: Tour,
  before: Journey,
  at: Size,
  roles: Roles,
  after: Journey,
) {
  require before.is_sound(tour) and after.rows == before.rows
  require after.driver.now == before.driver.now
    and is_rest_step(tour, before.driver, at, roles, after.driver)
  require after.driver.week == week_of(tour.rules.weeks, after.driver.now)
  require after.driver.has_weeks_of(before.driver, 0)
  claim after.is_sound(tour)
}

proof fn keeps_weekly_totals(tour: Tour, rows: [Row], before: Driver, row: Row, after: Driver) {
  require has_weekly_totals(tour, rows, before) and overdrives_no_week(tour, rows)
  require is_step(tour, before, row, after)
  claim has_weekly_totals(tour, rows + [row], after)
  claim overdrives_no_week(tour, rows + [row])

  prove before.week <= after.week <= week_of(tour.rules.weeks, after.now)
  prove every week: Int {
    toured_in(tour, rows + [row], week)
      == toured_in(tour, rows, week)
        + if row.activity is :drive and week == after.week { row.end - row.start } else { 0 }
  }
}

proof fn keeps_tally(tour: Tour, rows: [Row], before: Driver, row: Row, after: Driver) {
  require has_tally(tour, rows, before) and is_step(tour, before, row, after)
  claim has_tally(tour, rows + [row], after)
}

proof fn keeps_extensions(tour: Tour, rows: [Row], before: Driver, row: Row, after: Driver) {
  require has_extensions(tour, rows, before) and overextends_no_week(tour, rows)
  require has_weekly_totals(tour, rows, before) and is_step(tour, before, row, after)
  require if before.is_day_extended { before.totals.daily > tour.rules.driving.daily }
  claim has_extensions(tour, rows + [row], after)
  claim overextends_no_week(tour, rows + [row])
}

proof fn keeps_reductions(tour: Tour, rows: [Row], row: Row) {
  require reduces_few_rests(tour, rows)
  require if is_reduced(row) {
    reductions(tour, rows) < times_allowed(tour.rules.daily_rest.reduce)
  }

  claim reduces_few_rests(tour, rows + [row])

  prove every from in 0..=rows.size {
    if rows[from..].count(each => is_weekly_rest(tour, each)) == 0 {
      reduced_from(tour, rows, from) <= reductions(tour, rows)
    }
  } by {
    counts_every_reduction(tour, rows, from)
  }
}

proof fn counts_every_reduction(tour: Tour, rows: [Row], from: Int) {
  require 0 <= from <= rows.size
  claim if rows[from..].count(each => is_weekly_rest(tour, each)) == 0 {
    reduced_from(tour, rows, from) <= reductions(tour, rows)
  }

  if from < rows.size { counts_every_reduction(tour, rows[..rows.size - 1], from) }
}

proof fn keeps_window(
  tour: Tour,
  kind: Kind,
  rows: [Row],
  before: Driver,
  row: Row,
  after: Driver,
) {
  require keeps_rests(tour, kind, rows) and has_window(tour, kind, rows, before)
  require has_tally(tour, rows, before) and is_step(tour, before, row, after)
  claim keeps_rests(tour, kind, rows + [row]) and has_window(tour, kind, rows + [row], after)
}

proof fn keeps_ledger(tour: Tour, rows: [Row], before: Ledger, row: Row, after: Ledger) {
  require has_every_debt(tour, rows, before) and repays_fairly(tour, rows, before)
  require if rest_in(row) is some(rest) {
    has_settled(tour, before, rest, after)
  } else {
    identical(before, after)
  }

  claim has_every_debt(tour, rows + [row], after)
  claim repays_fairly(tour, rows + [row], after)
}

proof fn stays_sound_after_rest(
  tour: Tour,
  before: Journey,
  at: Size,
  roles: Roles,
  after: Journey,
) {
  require before.is_sound(tour) and is_rest_step(tour, before.driver, at, roles, after.driver)
  require after.driver.week == week_of(tour.rules.weeks, after.driver.now)
  require after.driver.has_weeks_of(before.driver, 0)
  require if after.driver.now == before.driver.now {
    after.rows == before.rows
  } else {
    after.rows.last() is some(row)
      and after.rows == before.rows + [row]
      and row.stop == at
      and row.start == before.driver.now
      and row.end == after.driver.now
      and row.totals == after.driver.totals
      and row.activity is :rest(time_off)
      and time_off.roles == roles
  }

  claim after.is_sound(tour)

  if after.driver.now == before.driver.now {
    stays_sound_without_a_row(tour, before, at, roles, after)
  } else {
    stays_sound(tour, before, after)
  }
}
