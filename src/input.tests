import ./samples { utc }

const alps: [u8] = embed "../examples/alps.json"

// Returns the complaint about the example, once some of its text has been replaced.
fn complaint(from: Str, to: Str) -> Text {
  _ = read_tour(alps.replace(from, to)) catch e { return "{e.path}: {e.reason}" }
  "accepted"
}

test "each time is read in its own zone" {
  tour = read_tour(alps)
  expect tour.start() == utc("2027-03-27 06:00") and tour.opening.rested == 18 * 60
  expect tour.opening.driver.totals.week == 690
  expect tour.stops[1].depart == utc("2027-03-27 09:00")
  expect tour.stops[5].depart == utc("2027-03-28 06:00")
  expect tour.stops[..4].map(stop => stop.allows) == [:weekly, :only_break, :no_rest, :only_break]
}

test "a mistake in a time or a zone is named" {
  expect complaint("03-28 08:00", "03-28 02:30")
    == "stops[5].depart: 2027-03-28 02:30 in CET never happens, since the clocks skip it"
  expect complaint("03-28 08:00", "03-28")
    == "stops[5].depart: must be a local time such as 2027-03-28 08:30"
  expect complaint(`"name": "CET"`, `"name": "UK"`)
    == "zones[1].name: is already the name of a zone"
  expect complaint(`"name": "CET"`, `"name": "CE"`)
    == `stops[2].zone: "CET" isn't in the table of zones`
  expect complaint("01:00Z", "01:00")
    .starts_with("zones[0].changes[0].at: must be a time with an offset")
  expect complaint(`"+01:00"}]`, `"+01:00"}, {"at": "2027-03-28 02:00+01:00", "offset": "Z"}]`)
    == "zones[0].changes[1].at: must be after the change before it"
}

test "a history has no gaps, and its rests are what they say" {
  expect complaint(`"start": "2027-03-27 06:00"`, `"start": "2027-03-27 06:01"`)
    == "start: must be when the history ends, which is Sat 2027-03-27 06:00 +00:00"
  expect complaint("03-24 12:30", "03-24 08:00")
    == "history.periods[2].until: must be after the period begins"
  expect complaint(`03-24 08:00"`, `03-24 08:00", "counts_as": "weekly"`)
    == "history.periods[1].counts_as: the rest is too short to count as that under these rules"
}

test "a rule that's missing, misspelled or absurd is refused" {
  expect complaint(`, "two_weeks": 5400`, "").starts_with("rules.driving.two_weeks:")
  expect complaint(`"repayment_after"`, `"repayment"`).starts_with("rules.repayment:")
  expect complaint(`"daily": 540`, `"daily": -1`).starts_with("rules.driving.daily:")
  expect complaint("[15, 30]", "[15]") == "rules.breaks.split: needs at least two parts"
  expect complaint(`"to": 1440`, `"to": 2700`)
    == "rules.weekly_rest: shorten.to must be less than the minimum"
  expect complaint(`"start_within": 8640,`, "")
    == "rules.weekly_rest: needs start_within or finish_within"
}

test "a stop only has the fields that apply to it" {
  expect complaint(`"drive": 35, `, "") == "stops[2].drive: is needed"
  expect complaint(`"London",`, `"London", "drive": 5,`)
    == "stops[0].drive: doesn't apply to the first stop"
  expect complaint(`"Milan",`, `"Milan", "depart": "2027-04-01 00:00",`)
    == "stops[8].depart: doesn't apply to the last stop"
}

test "damaged input is read or refused, with no panic" (position: u16, byte: u8) {
  var damaged = copy alps
  damaged[Int(position) % alps.size] = byte
  _ = read_tour(damaged) catch _ { return }
}
