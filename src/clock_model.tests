// Local times and weeks, from the words of the rules. It calls none of the program's code, so keep
// it that way.
import time
import ./clock { Zone }
import ./weeks { Weeks }

pub const week = 10_080

pub fn offset(zone: Zone, at: Int) -> Int {
  zone.changes.last_where(change => change.at <= at)?.offset else zone.offset
}

// Returns every instant at which the zone's clocks show this time.
pub fn instants(zone: Zone, wall: Int) -> List<Int> {
  offsets = Set.of(zone.changes.map(change => Int(change.offset)) + [zone.offset]).keys()
  offsets.map(each => wall - each).filter(at => at + offset(zone, at) == wall)
}

// The clocks reach a time either by showing it or by jumping over it.
pub fn week_start(weeks: Weeks, number: Int) -> Int {
  wall = weeks.first + number * week
  jumps = weeks.zone.changes.filter(change => change.at + change.offset >= wall)
  (instants(weeks.zone, wall) + jumps.map(jump => jump.at)).min() else panic("time goes on")
}

pub fn week_of(weeks: Weeks, at: Int) -> Int {
  var number = at.floor_div(week) - 2
  while week_start(weeks, number + 1) <= at { number += 1 }
  number
}

// Writes an instant in UTC, or a time on a clock, as in "2027-03-28 08:30".
pub fn time_text(minutes: Int) -> Text {
  time.format(Moment.from_seconds(minutes * 60))[..16].replace("T", " ")
}

pub fn offset_text(minutes: Int) -> Text {
  "{if minutes < 0 { "-" } else { "+" }}{time_text(minutes.abs())[11..]}"
}
