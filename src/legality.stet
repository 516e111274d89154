// What makes a timetable's rows legal, for claims. It reads only the rows and the tour, and never
// the Driver that made them. None of this runs, and it calls none of the code that it judges.
import ./debts { Debt, Ledger }
import ./rules { Kind, Roles }
import ./terms {
  Taken, break_parts_after, can_count_as, can_rest_in_full, is_in_time, is_too_late, is_whole,
  is_whole_break, is_within, minutes_for, parts_after, passes_daily, reductions_after, role_for,
  rule_for, times_allowed,
}
import ./timetable { Row }
import ./tour { Tour }
import ./weeks { week_of, week_start }

// How far some rows have got: to a stop, or to `left` minutes of driving short of it.
pub spec data Progress { now: Int, stop: Int, left: Int, has_rested: Bool }

pub spec fn progress(tour: Tour, rows: [Row]) -> Progress {
  row = rows.last()
    else return Progress { now: tour.opening.driver.now, stop: 0, left: 0, has_rested: false }
  before = progress(tour, rows[..rows.size - 1])
  if row.activity is not :drive {
    return Progress {
      ..before,
      now: row.end,
      has_rested: before.has_rested or row.activity is :rest(_),
    }
  }

  to_drive = if before.left > 0 { before.left } else { tour.stops.get(row.stop)?.drive else 0 }
  Progress {
    now: row.end,
    stop: row.stop,
    left: to_drive - (row.end - row.start),
    has_rested: false,
  }
}

// Each row begins as the one before it ends. A leg is driven whole, in its turn and within its
// fixed times, and a stop has its work and at most one rest, of a kind that it allows. A row only
// shows a repayment where there's a bed.
pub spec fn keeps_itinerary(tour: Tour, rows: [Row]) -> Bool {
  row = rows.last() else return true
  earlier = rows[..rows.size - 1]
  before = progress(tour, earlier)
  keeps_itinerary(tour, earlier)
    and can_come_next(tour, before, row)
    and follows_its_work(tour, before, worked(earlier), row)
}

// No work passes for rest: a rest comes after just the work on arrival, and a leg after all of it.
pub spec fn follows_its_work(tour: Tour, before: Progress, minutes_worked: Int, row: Row) -> Bool {
  match row.activity {
    :rest(_) => minutes_worked == work_on_arrival(tour, before.stop)
    :drive => before.left > 0 or minutes_worked == all_work(tour, before.stop)
    :work | :wait => true
  }
}

pub spec fn can_come_next(tour: Tour, before: Progress, row: Row) -> Bool {
  stop = tour.stops.get(row.stop) else return false
  if row.start != before.now or row.end <= row.start { return false }
  is_at_stop = before.left == 0 and row.stop == before.stop
  is_after_history = row.start >= tour.opening.driver.now + tour.opening.rested
  match row.activity {
    :drive => {
      previous = tour.stops.get(row.stop - 1) else return false
      is_after_history
        and if before.left > 0 {
          row.stop == before.stop and row.end - row.start <= before.left
        } else {
          row.stop == before.stop + 1
            and row.end - row.start <= stop.drive
            and (if previous.depart is some(depart) { row.start == depart })
            and (if stop.arrive_by is some(latest) { row.start + stop.drive <= latest })
        }
    }
    :work | :wait => is_at_stop and is_after_history
    :rest(time_off) => is_at_stop
      and not before.has_rested
      and allows(tour, row.stop, time_off.roles)
      and (time_off.repaid.is_empty() or has_bed(tour, row.stop))
  }
}

pub spec fn allows(tour: Tour, at: Int, roles: Roles) -> Bool {
  level = tour.stops.get(at)?.allows else return false
  match level {
    :no_rest => false
    :only_break => roles.daily is :nothing and roles.weekly is :nothing
    :daily => roles.weekly is :nothing
    :weekly => true
  }
}

pub spec fn has_bed(tour: Tour, at: Int) -> Bool {
  tour.stops.get(at) is some(stop) and stop.allows is :daily | :weekly
}

// The minutes of work since the last driving. Waiting isn't work.
pub spec fn worked(rows: [Row]) -> Int {
  row = rows.last() else return 0
  if row.activity is :drive { return 0 }
  worked(rows[..rows.size - 1]) + if row.activity is :work { row.end - row.start } else { 0 }
}

pub spec fn work_on_arrival(tour: Tour, at: Int) -> Int {
  if at == 0 { 0 } else { tour.stops.get(at)?.work_on_arrival else 0 }
}

pub spec fn all_work(tour: Tour, at: Int) -> Int {
  work_on_arrival(tour, at) + (tour.stops.get(at)?.work_before_leaving else 0)
}

// The driving since the last whole break and the last whole daily rest, counting the history.
pub spec data Tally {
  continuous: Int,
  daily: Int,
  is_extended: Bool,
  break_parts: Int,
  has_worked: Bool,
}

pub spec fn tally(tour: Tour, rows: [Row]) -> Tally {
  past = tour.opening.driver
  row = rows.last() else return Tally {
    continuous: past.totals.continuous,
    daily: past.totals.daily,
    is_extended: past.is_day_extended,
    break_parts: past.break_parts_taken,
    has_worked: past.has_worked,
  }

  before = tally(tour, rows[..rows.size - 1])
  length = row.end - row.start
  breaks = tour.rules.breaks
  match row.activity {
    :drive => Tally {
      ..before,
      continuous: before.continuous + length,
      daily: before.daily + length,
      is_extended: before.is_extended
        or passes_daily(tour.rules.driving, before.daily + length, length),
      has_worked: true,
    }
    :work | :wait => Tally { ..before, has_worked: true }
    :rest(_) if not before.has_worked => before
    :rest(time_off) => Tally {
      continuous: if is_whole_break(breaks, before.break_parts, length) {
        0
      } else {
        before.continuous
      },
      daily: if is_whole(tour.rules.daily_rest, time_off.roles.daily) { 0 } else { before.daily },
      is_extended: before.is_extended and not is_whole(tour.rules.daily_rest, time_off.roles.daily),
      break_parts: break_parts_after(breaks, before.break_parts, length),
      has_worked: true,
    }
  }
}

// The minutes that the rows drive in a week.
pub spec fn toured_in(tour: Tour, rows: [Row], week: Int) -> Int {
  rows.sum(row => {
    is_counted = row.activity is :drive and week_of(tour.rules.weeks, row.start) == week
    if is_counted { row.end - row.start } else { 0 }
  })
}

// The same, counting the history, of which only its last two weeks can matter.
pub spec fn driven_in(tour: Tour, rows: [Row], week: Int) -> Int {
  past = tour.opening.driver
  toured_in(tour, rows, week)
    + (if week == past.week { past.totals.week } else { 0 })
    + (if week == past.week - 1 { past.totals.last_week } else { 0 })
}

// Each row has the true totals. A row of driving is in one week, and within all four limits.
pub spec fn keeps_limits(tour: Tour, rows: [Row]) -> Bool {
  row = rows.last() else return true
  weeks = tour.rules.weeks
  week = week_of(weeks, if row.activity is :drive { row.start } else { row.end })
  keeps_limits(tour, rows[..rows.size - 1])
    and row.totals.continuous == tally(tour, rows).continuous
    and row.totals.daily == tally(tour, rows).daily
    and row.totals.week == driven_in(tour, rows, week)
    and row.totals.last_week == driven_in(tour, rows, week - 1)
    and if row.activity is :drive {
      row.end <= week_start(weeks, week + 1)
        and is_within(row.totals, tour.rules.driving, tally(tour, rows).is_extended)
    }
}

// The harm, whatever the running totals say: once it's all added up, no week that the tour drives
// in has too much driving, by itself or with the week before.
pub spec fn overdrives_no_week(tour: Tour, rows: [Row]) -> Bool {
  limits = tour.rules.driving
  every week: Int {
    if toured_in(tour, rows, week) != 0 {
      driven_in(tour, rows, week) <= limits.weekly
        and driven_in(tour, rows, week) + driven_in(tour, rows, week - 1) <= limits.two_weeks
    }
  }
}

// How many days the rows take past `daily` in a week.
pub spec fn extensions_in(tour: Tour, rows: [Row], week: Int) -> Int {
  rows.count(row => {
    row.activity is :drive
      and week_of(tour.rules.weeks, row.start) == week
      and passes_daily(tour.rules.driving, row.totals.daily, row.end - row.start)
  })
}

// No week in which the tour extends a day has more of them than are allowed, counting the history.
pub spec fn overextends_no_week(tour: Tour, rows: [Row]) -> Bool {
  every week: Int {
    if extensions_in(tour, rows, week) != 0 {
      tour.opening.driver.extended_in(week) + extensions_in(tour, rows, week)
        <= times_allowed(tour.rules.driving.extend)
    }
  }
}

// The reduced rests since the last whole weekly rest, counting the history.
pub spec fn reductions(tour: Tour, rows: [Row]) -> Int {
  claim result >= 0

  row = rows.last() else return tour.opening.driver.reduced_rests
  before = reductions(tour, rows[..rows.size - 1])
  :rest(time_off) = row.activity else return before
  reductions_after(tour.rules, time_off.roles, before)
}

pub spec fn is_reduced(row: Row) -> Bool {
  row.activity is :rest(time_off) and time_off.roles.daily is :reduced
}

pub spec fn is_weekly_rest(tour: Tour, row: Row) -> Bool {
  row.activity is :rest(time_off) and is_whole(tour.rules.weekly_rest, time_off.roles.weekly)
}

// The reduced rests in the rows from this one on. The history's come before the first row.
pub spec fn reduced_from(tour: Tour, rows: [Row], from: Int) -> Int {
  if not 0 <= from <= rows.size { return 0 }
  rows[from..].count(row => is_reduced(row))
    + if from == 0 { tour.opening.driver.reduced_rests } else { 0 }
}

// The harm, whatever the running count says: look back from a reduced rest, as far as there's no
// weekly rest, and there are too few others to have used up the allowance.
pub spec fn reduces_few_rests(tour: Tour, rows: [Row]) -> Bool {
  row = rows.last() else return true
  earlier = rows[..rows.size - 1]
  reduces_few_rests(tour, earlier) and every from in 0..rows.size {
    if is_reduced(row) and earlier[from..].count(each => is_weekly_rest(tour, each)) == 0 {
      reduced_from(tour, earlier, from) < times_allowed(tour.rules.daily_rest.reduce)
    }
  }
}

// When the last whole rest of one kind ended, and how many parts of the next have been taken.
pub spec data Window { since: Int, parts_taken: Int }

pub spec fn window(tour: Tour, kind: Kind, rows: [Row]) -> Window {
  past = if kind is :daily { tour.opening.driver.daily } else { tour.opening.driver.weekly }
  row = rows.last() else return Window { since: past.since, parts_taken: past.parts_taken }
  earlier = rows[..rows.size - 1]
  before = window(tour, kind, earlier)
  :rest(time_off) = row.activity else return before
  rule = rule_for(tour.rules, kind)
  role = role_for(time_off.roles, kind)
  is_renewed = is_whole(rule, role) or not tally(tour, earlier).has_worked
  Window {
    since: if is_renewed { row.end } else { before.since },
    parts_taken: parts_after(rule, role, before.parts_taken),
  }
}

// Each rest is long enough for what it counts as, has its parts in order, and is in time. Only the
// one that the tour begins with may be late, if the history left no way for it to be in time.
pub spec fn keeps_rests(tour: Tour, kind: Kind, rows: [Row]) -> Bool {
  row = rows.last() else return true
  earlier = rows[..rows.size - 1]
  keeps_rests(tour, kind, earlier)
    and if row.activity is :rest(time_off) {
      rule = rule_for(tour.rules, kind)
      role = role_for(time_off.roles, kind)
      before = window(tour, kind, earlier)
      elapsed = row.start - before.since
      is_excused = row.start == tour.opening.driver.now
        and is_too_late(rule, elapsed, before.parts_taken, reductions(tour, earlier))
      can_count_as(rule, role, before.parts_taken, row.end - row.start)
        and (role is not :reduced or reductions(tour, earlier) < times_allowed(rule.reduce))
        and if is_whole(rule, role) {
          is_in_time(rule, elapsed, minutes_for(rule, role)) or is_excused
        }
    }
}

// When a rest after the rows could begin. One that touched the last would be the same rest.
pub spec fn next_free(rows: [Row]) -> Int {
  last = rows.last() else return 0
  if last.activity is :rest(_) { last.end + 1 } else { last.end }
}

// A tour with no rests would have no late ones. So after its rows, the next rest of each kind has
// to be still possible in full.
pub spec fn leaves_time_to_rest(tour: Tour, kind: Kind, rows: [Row]) -> Bool {
  last = window(tour, kind, rows)
  can_rest_in_full(rule_for(tour.rules, kind), next_free(rows) - last.since, last.parts_taken)
}

// When the last work is done. Only a rest can come after it.
pub spec fn end_of_work(rows: [Row]) -> Int {
  last = rows.last() else return 0
  if last.activity is :rest(_) { last.start } else { last.end }
}

pub spec fn rest_in(row: Row) -> Taken? {
  :rest(time_off) = row.activity else return none
  Taken { occasion: :stop(row.stop), roles: time_off.roles, start: row.start, end: row.end }
}

// The ledger has the history's debts and those that the rows leave, once each, and no others.
pub spec fn has_every_debt(tour: Tour, rows: [Row], ledger: Ledger) -> Bool {
  every debt: Debt {
    left = rows.count(row => rest_in(row) is some(rest) and rest.leaves(tour.rules, debt))
    ledger.entries(debt) == tour.opening.driver.ledger.entries(debt) + left
  }
}

// Each repayment after the history's is in time, and is made of the spare minutes of a row of rest
// at a stop with a bed.
pub spec fn repays_fairly(tour: Tour, rows: [Row], ledger: Ledger) -> Bool {
  earlier = tour.opening.driver.ledger.repaid
  earlier.is_prefix_of(ledger.repaid) and every index in earlier.size..ledger.repaid.size {
    repayment = ledger.repaid[index]
    repayment.end <= repayment.debt.due and any row in rows {
      rest_in(row) is some(rest)
        and rest.has_room_for(tour.rules, repayment)
        and has_bed(tour, row.stop)
    }
  }
}

// Nothing that's still owed is too late for a later rest to repay, if it's taken by itself.
pub spec fn leaves_time_to_repay(tour: Tour, rows: [Row], ledger: Ledger) -> Bool {
  wait = max(tour.rules.repayment_after, tour.rules.breaks.minimum)
  every debt in ledger.owed { next_free(rows) + wait + debt.minutes <= debt.due }
}
