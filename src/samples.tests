// Values that several modules' tests share.
import ./clock { Change, Instant, Zone }
import ./rules { Allowance, BreakRule, DrivingLimits, Level, Minutes, RestRule, Rules, Shortening }
import ./history { History }
import ./tour { Stop, Tour }
import ./weeks { Weeks }

// An effort that no test's search runs out of.
pub const plenty = 100_000_000

pub fn utc(text: Str) -> Instant { (clock.parse_reading(text) else panic("not a time")).wall }

pub fn paris() -> Zone {
  Zone {
    name: "Paris",
    offset: 60,
    changes: [
      Change { at: utc("2027-03-28 01:00"), offset: 120 },
      Change { at: utc("2027-10-31 01:00"), offset: 60 },
    ],
  }
}

// Fails if Paris's clocks never show this time, or show it twice.
pub fn in_paris(text: Str) -> Instant {
  paris().instant(clock.parse_reading(text) else panic("not a time"))
}

// Makes a zone whose clocks change at any gaps and by any amounts, starting two days before 1970.
pub fn odd_zone(offset: clock.Offset, jumps: [(u8, clock.Offset)]) -> Zone {
  var changes = List<Change>(), at = -2 * clock.day
  for (gap, next) in jumps {
    at += 1 + Int(gap) * 7
    changes.push(Change { at, offset: next })
  }

  Zone { name: "Odd", offset, changes }
}

// Rules like the European ones, except that a shortened daily rest is repaid too.
pub fn european() -> Rules {
  Rules {
    driving: DrivingLimits { continuous: 270, daily: 540, weekly: 3360, two_weeks: 5400 },
    weeks: Weeks(paris(), :monday, 0),
    breaks: BreakRule { minimum: 45, split: [15, 30] },
    daily_rest: RestRule {
      minimum: 660,
      finish_within: 1440,
      split: [180, 540],
      shorten: Shortening { to: 540, repay_by: :minutes_after(4320) },
    },
    weekly_rest: RestRule {
      minimum: 2700,
      start_within: 8640,
      shorten: Shortening { to: 1440, repay_by: :weeks_after(3) },
    },
    repayment_after: 540,
  }
}

// The European rules with their allowances, in which a daily rest can't be shortened.
pub fn with_allowances() -> Rules {
  var rules = european()
  rules.driving.extend = Allowance { to: 600, times: 2 }
  rules.daily_rest.shorten = none
  rules.daily_rest.reduce = Allowance { to: 540, times: 3 }
  rules
}

// Makes a tour in Paris time. It adds the first stop, and lets both ends allow any rest.
pub fn tour_of(
  take stops: List<Stop>,
  depart: Instant? = none,
  history: History = History { from: utc("2027-03-01 06:00") },
  rules: Rules = european(),
) -> Tour {
  stops.insert(0, Stop { place: "Depot", allows: :weekly, depart })
  stops[stops.size - 1].allows = :weekly
  Tour { rules, zones: [paris()], opening: history.replay(rules), stops }
}

pub fn leg(drive: Minutes, allows: Level = :weekly, depart: Instant? = none) -> Stop {
  Stop { place: "Town", drive, allows, depart }
}

// A day of 13 hours, and then a night of this length.
pub fn with_night(
  minutes: Int,
  history: History = History { from: utc("2027-03-01 06:00") },
) -> Tour {
  start = utc("2027-03-01 06:00")
  stops: List<Stop> = [
    Stop { ..leg(200, depart: start + 780 + minutes), work_on_arrival: 580 },
    leg(200),
  ]
  tour_of(stops, start, history)
}
