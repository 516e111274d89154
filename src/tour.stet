// The itinerary, with the rules and the history that it's planned under.
import ./clock { Instant, TimeOfDay, WallTime, Zone, day }
import ./history { Opening }
import ./rules { Level, Minutes, Rules }

// At a stop the driver works, may rest, and works again before leaving. Where no rest is allowed,
// the coach only waits for a fixed departure, and the driver stays on duty.
pub data Stop {
  place: Text,
  zone: Size = 0,      // an index into the tour's zones
  drive: Minutes = 0,  // from the stop before
  allows: Level = :no_rest,
  work_on_arrival: Minutes = 0,
  work_before_leaving: Minutes = 0,
  arrive_by: Instant? = none,
  depart: Instant? = none,
}

// A debt is only repaid where the driver may sleep, whatever the rest there counts as.
pub fn Stop.allows_repayment(self) -> Bool { @allows.covers(:daily) }

// The hours in which the passengers shouldn't have to leave their hotel. They include `from` but
// not `until`, and run over midnight if `until` is the earlier.
pub data QuietHours { from: TimeOfDay, until: TimeOfDay } where from != until

fn QuietHours.include(self, wall: WallTime) -> Bool {
  (wall - @from).floor_mod(day) < (@until - @from).floor_mod(day)
}

// The driver is off duty before and after a tour, so its first and last stops allow any rest.
pub data Tour {
  rules: Rules,
  zones: List<Zone>,
  opening: Opening,
  stops: List<Stop>,
  quiet_hours: QuietHours? = none,
}
  where stops.size >= 2,
    every i in 1..stops.size { stops[i].drive > 0 },
    opening.driver.week == rules.weeks.containing(opening.driver.now),
    not opening.driver.is_day_extended or opening.driver.totals.daily > rules.driving.daily

pub fn Tour.start(self) -> Instant { @opening.driver.now + @opening.rested }

pub fn Tour.last_stop(self) -> Size { @stops.size - 1 }

// Says whether this stop's own clocks are in quiet hours.
pub fn Tour.is_quiet(self, stop: Size, at: Instant) -> Bool {
  @quiet_hours is some(hours) and hours.include(@zones[@stops[stop].zone].wall_time(at))
}
