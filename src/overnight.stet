// Finds where a timetable leaves an overnight stop in quiet hours. It reads only the rows, so it
// doesn't matter why the coach wasn't held there.
import ./clock { Instant }
import ./timetable { Row }
import ./tour { Tour }

pub data Departure { stop: Size, at: Instant }

pub fn quiet_departures(tour: Tour, rows: [Row]) -> List<Departure> {
  var found = List<Departure>(), slept_at: Size? = none
  for row in rows {
    match row.activity {
      :rest(time_off) if tour.rules.is_overnight(time_off.roles) => slept_at = row.stop
      :drive => if slept_at.take() is some(stop) and tour.is_quiet(stop, row.start) {
        found.push(Departure { stop, at: row.start })
      }
      else => {}
    }
  }

  found
}
