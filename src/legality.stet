// What makes a timetable's rows legal, for claims. It reads only the rows and the tour, and never
// the Driver that made them. None of this runs, and it calls none of the code that it judges.
import ./rules { Roles }
import ./terms { break_parts_after, is_whole, is_whole_break, is_within }
import ./timetable { Row }
import ./tour { Tour }
import ./weeks { week_of, week_start }

// How far some rows have got: to a stop, or to `left` minutes of driving short of it.
pub spec data Progress { now: Int, stop: Int, left: Int, has_rested: Bool }

pub spec fn progress(tour: Tour, rows: [Row]) -> Progress {
  row = rows.last()
    else return Progress { now: tour.opening.driver.now, stop: 0, left: 0, has_rested: false }
  before = progress(tour, rows[..rows.size - 1])
  if row.activity is not :drive {
    return Progress {
      ..before,
      now: row.end,
      has_rested: before.has_rested or row.activity is :rest(_),
    }
  }

  to_drive = if before.left > 0 { before.left } else { tour.stops.get(row.stop)?.drive else 0 }
  Progress {
    now: row.end,
    stop: row.stop,
    left: to_drive - (row.end - row.start),
    has_rested: false,
  }
}

// Each row begins as the one before it ends. A leg is driven whole, in its turn and within its
// fixed times, and a stop has at most one rest, of a kind that it allows.
pub spec fn keeps_itinerary(tour: Tour, rows: [Row]) -> Bool {
  row = rows.last() else return true
  earlier = rows[..rows.size - 1]
  keeps_itinerary(tour, earlier) and can_come_next(tour, progress(tour, earlier), row)
}

pub spec fn can_come_next(tour: Tour, before: Progress, row: Row) -> Bool {
  stop = tour.stops.get(row.stop) else return false
  if row.start != before.now or row.end <= row.start { return false }
  is_at_stop = before.left == 0 and row.stop == before.stop
  is_after_history = row.start >= tour.opening.driver.now + tour.opening.rested
  match row.activity {
    :drive => {
      previous = tour.stops.get(row.stop - 1) else return false
      is_after_history
        and if before.left > 0 {
          row.stop == before.stop and row.end - row.start <= before.left
        } else {
          row.stop == before.stop + 1
            and row.end - row.start <= stop.drive
            and (if previous.depart is some(depart) { row.start == depart })
            and (if stop.arrive_by is some(latest) { row.start + stop.drive <= latest })
        }
    }
    :work | :wait => is_at_stop and is_after_history
    :rest(time_off) =>
      is_at_stop and not before.has_rested and allows(tour, row.stop, time_off.roles)
  }
}

// The driver is off duty after the tour, so the last stop allows any rest.
pub spec fn allows(tour: Tour, at: Int, roles: Roles) -> Bool {
  level = tour.stops.get(at)?.allows else return false
  at == tour.stops.size - 1 or match level {
    :no_rest => false
    :only_break => roles.daily is :nothing and roles.weekly is :nothing
    :daily => roles.weekly is :nothing
    :weekly => true
  }
}

// Says whether the rows keep the itinerary as far as this stop, and end there at `now`.
pub spec fn has_reached(tour: Tour, rows: [Row], stop: Int, now: Int) -> Bool {
  after = progress(tour, rows)
  keeps_itinerary(tour, rows) and after.stop == stop and after.left == 0 and after.now == now
}

// The driving since the last whole break and the last whole daily rest, counting the history.
pub spec data Tally { continuous: Int, daily: Int, break_parts: Int, has_worked: Bool }

pub spec fn tally(tour: Tour, rows: [Row]) -> Tally {
  past = tour.opening.driver
  row = rows.last() else return Tally {
    continuous: past.totals.continuous,
    daily: past.totals.daily,
    break_parts: past.break_parts_taken,
    has_worked: past.has_worked,
  }

  before = tally(tour, rows[..rows.size - 1])
  length = row.end - row.start
  breaks = tour.rules.breaks
  match row.activity {
    :drive => Tally {
      ..before,
      continuous: before.continuous + length,
      daily: before.daily + length,
      has_worked: true,
    }
    :work | :wait => Tally { ..before, has_worked: true }
    :rest(_) if not before.has_worked => before
    :rest(time_off) => Tally {
      continuous: if is_whole_break(breaks, before.break_parts, length) {
        0
      } else {
        before.continuous
      },
      daily: if is_whole(tour.rules.daily_rest, time_off.roles.daily) { 0 } else { before.daily },
      break_parts: break_parts_after(breaks, before.break_parts, length),
      has_worked: true,
    }
  }
}

// The minutes that the rows drive in a week.
pub spec fn toured_in(tour: Tour, rows: [Row], week: Int) -> Int {
  rows.sum(row => {
    is_counted = row.activity is :drive and week_of(tour.rules.weeks, row.start) == week
    if is_counted { row.end - row.start } else { 0 }
  })
}

// The same, counting the history, of which only its last two weeks can matter.
pub spec fn driven_in(tour: Tour, rows: [Row], week: Int) -> Int {
  past = tour.opening.driver
  toured_in(tour, rows, week)
    + (if week == past.week { past.totals.week } else { 0 })
    + (if week == past.week - 1 { past.totals.last_week } else { 0 })
}

// Each row has the true totals. A row of driving is in one week, and within all four limits.
pub spec fn keeps_limits(tour: Tour, rows: [Row]) -> Bool {
  row = rows.last() else return true
  weeks = tour.rules.weeks
  week = week_of(weeks, if row.activity is :drive { row.start } else { row.end })
  keeps_limits(tour, rows[..rows.size - 1])
    and row.totals.continuous == tally(tour, rows).continuous
    and row.totals.daily == tally(tour, rows).daily
    and row.totals.week == driven_in(tour, rows, week)
    and row.totals.last_week == driven_in(tour, rows, week - 1)
    and if row.activity is :drive {
      row.end <= week_start(weeks, week + 1) and is_within(row.totals, tour.rules.driving)
    }
}

// The harm, whatever the running totals say: once it's all added up, no week that the tour drives
// in has too much driving, by itself or with the week before.
pub spec fn overdrives_no_week(tour: Tour, rows: [Row]) -> Bool {
  limits = tour.rules.driving
  every week: Int {
    if toured_in(tour, rows, week) != 0 {
      driven_in(tour, rows, week) <= limits.weekly
        and driven_in(tour, rows, week) + driven_in(tour, rows, week - 1) <= limits.two_weeks
    }
  }
}
