// What makes a timetable's rows legal, for claims. It reads only the rows and the tour, and never
// the Driver that made them. None of this runs, and it calls none of the code that it judges.
import ./rules { Roles }
import ./timetable { Row }
import ./tour { Tour }

// How far some rows have got: to a stop, or to `left` minutes of driving short of it.
pub spec data Progress { now: Int, stop: Int, left: Int, has_rested: Bool }

pub spec fn progress(tour: Tour, rows: [Row]) -> Progress {
  row = rows.last()
    else return Progress { now: tour.opening.driver.now, stop: 0, left: 0, has_rested: false }
  before = progress(tour, rows[..rows.size - 1])
  if row.activity is not :drive {
    return Progress {
      ..before,
      now: row.end,
      has_rested: before.has_rested or row.activity is :rest(_),
    }
  }

  to_drive = if before.left > 0 { before.left } else { tour.stops.get(row.stop)?.drive else 0 }
  Progress {
    now: row.end,
    stop: row.stop,
    left: to_drive - (row.end - row.start),
    has_rested: false,
  }
}

// Each row begins as the one before it ends. A leg is driven whole, in its turn and within its
// fixed times, and a stop has at most one rest, of a kind that it allows.
pub spec fn keeps_itinerary(tour: Tour, rows: [Row]) -> Bool {
  row = rows.last() else return true
  earlier = rows[..rows.size - 1]
  keeps_itinerary(tour, earlier) and can_come_next(tour, progress(tour, earlier), row)
}

pub spec fn can_come_next(tour: Tour, before: Progress, row: Row) -> Bool {
  stop = tour.stops.get(row.stop) else return false
  if row.start != before.now or row.end <= row.start { return false }
  is_at_stop = before.left == 0 and row.stop == before.stop
  is_after_history = row.start >= tour.opening.driver.now + tour.opening.rested
  match row.activity {
    :drive => {
      previous = tour.stops.get(row.stop - 1) else return false
      is_after_history
        and if before.left > 0 {
          row.stop == before.stop and row.end - row.start <= before.left
        } else {
          row.stop == before.stop + 1
            and row.end - row.start <= stop.drive
            and (if previous.depart is some(depart) { row.start == depart })
            and (if stop.arrive_by is some(latest) { row.start + stop.drive <= latest })
        }
    }
    :work | :wait => is_at_stop and is_after_history
    :rest(time_off) =>
      is_at_stop and not before.has_rested and allows(tour, row.stop, time_off.roles)
  }
}

// The driver is off duty after the tour, so the last stop allows any rest.
pub spec fn allows(tour: Tour, at: Int, roles: Roles) -> Bool {
  level = tour.stops.get(at)?.allows else return false
  at == tour.stops.size - 1 or match level {
    :no_rest => false
    :only_break => roles.daily is :nothing and roles.weekly is :nothing
    :daily => roles.weekly is :nothing
    :weekly => true
  }
}

// Says whether the rows keep the itinerary as far as this stop, and end there at `now`.
pub spec fn has_reached(tour: Tour, rows: [Row], stop: Int, now: Int) -> Bool {
  after = progress(tour, rows)
  keeps_itinerary(tour, rows) and after.stop == stop and after.left == 0 and after.now == now
}
