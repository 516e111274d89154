// Finds where a timetable leaves an overnight stop in quiet hours. It reads only the rows, so it
// doesn't matter why the coach wasn't held there.
import ./clock { Instant, day, offset_in }
import ./terms { is_whole }
import ./timetable { Row }
import ./tour { Tour }

pub data Departure { stop: Size, at: Instant }

// For claims: the stop's own clocks show a time from `from` up to `until`, which may be tomorrow's.
spec fn is_in_quiet_hours(tour: Tour, stop: Int, at: Int) -> Bool {
  hours = tour.quiet_hours else return false
  here = tour.stops.get(stop) else return false
  zone = tour.zones.get(here.zone) else return false
  shown = (at + offset_in(zone, at)).floor_mod(day)
  if hours.from < hours.until { return hours.from <= shown < hours.until }
  shown >= hours.from or shown < hours.until
}

// For claims: the stop where the rows have had a whole rest since they last drove, if any.
spec fn hotel(tour: Tour, rows: [Row]) -> Size? {
  row = rows.last() else return none
  if row.activity is :drive { return none }
  is_night = row.activity is :rest(time_off)
    and (is_whole(tour.rules.daily_rest, time_off.roles.daily)
      or is_whole(tour.rules.weekly_rest, time_off.roles.weekly))
  if is_night { row.stop } else { hotel(tour, rows[..rows.size - 1]) }
}

// For claims: each time that the rows drive away from a night's rest in quiet hours, in order.
spec fn wakings(tour: Tour, rows: [Row]) -> [Departure] {
  row = rows.last() else return []
  earlier = rows[..rows.size - 1]
  stop = hotel(tour, earlier) else return wakings(tour, earlier)
  if row.activity is :drive and is_in_quiet_hours(tour, stop, row.start) {
    wakings(tour, earlier) + [Departure { stop, at: row.start }]
  } else {
    wakings(tour, earlier)
  }
}

pub fn find(tour: Tour, rows: [Row]) -> List<Departure> {
  claim result == wakings(tour, rows)
  claim if tour.quiet_hours is none { result.is_empty() }

  var found = List<Departure>(), slept_at: Size? = none
  for index, row in rows {
    invariant slept_at == hotel(tour, rows[..index]) and found == wakings(tour, rows[..index])

    match row.activity {
      :rest(time_off) if tour.rules.is_overnight(time_off.roles) => slept_at = row.stop
      :drive => if slept_at.take() is some(stop) and tour.is_quiet(stop, row.start) {
        found.push(Departure { stop, at: row.start })
      }
      else => {}
    }
  }

  found
}
