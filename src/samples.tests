// Values that several modules' tests share.
import ./clock { Change, Instant, Zone }

pub fn utc(text: Str) -> Instant { (clock.parse_reading(text) else panic("not a time")).wall }

pub fn paris() -> Zone {
  Zone {
    name: "Paris",
    offset: 60,
    changes: [
      Change { at: utc("2027-03-28 01:00"), offset: 120 },
      Change { at: utc("2027-10-31 01:00"), offset: 60 },
    ],
  }
}

// Makes a zone whose clocks change at any gaps and by any amounts, starting two days before 1970.
pub fn odd_zone(offset: clock.Offset, jumps: [(u8, clock.Offset)]) -> Zone {
  var changes = List<Change>(), at = -2 * clock.day
  for (gap, next) in jumps {
    at += 1 + Int(gap) * 7
    changes.push(Change { at, offset: next })
  }

  Zone { name: "Odd", offset, changes }
}
