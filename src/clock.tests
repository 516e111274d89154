import ./samples { in_paris, odd_zone, paris, utc }

test "a night with a clock change has its elapsed length" {
  expect in_paris("2027-03-28 08:00") - in_paris("2027-03-27 21:00") == 10 * 60
  expect in_paris("2027-10-31 08:00") - in_paris("2027-10-30 21:00") == 12 * 60
}

test "a skipped or repeated time isn't guessed at" {
  expect in_paris("2027-03-28 02:00") fails :skipped
  expect in_paris("2027-03-28 03:00") == utc("2027-03-28 01:00")
  expect in_paris("2027-10-31 02:00") fails :repeated
  expect in_paris("2027-10-31 02:30 +02:00") == utc("2027-10-31 00:30")
  expect in_paris("2027-10-31T02:30+01:00") == utc("2027-10-31 01:30")
  expect in_paris("2027-07-01 02:30 +01:00") fails :wrong_offset
}

test "malformed times are refused" {
  text = each(
    "",
    "2027-02-30 08:00",
    "2027-03-01 24:00",
    "2027-03-01 08:60",
    "2027-03-01 8:00",
    "2027-03-01 08:00:00",
    "2027-03-01 08:00 01:00",
    "2027-03-01 08:0é",
    "2027-03-01_08:00",
  )
  expect parse_reading(text) is none
}

test "times are shown with their offsets" {
  expect paris().show(utc("2027-03-28 00:59")) == "Sun 2027-03-28 01:59 +01:00"
  expect paris().show(utc("2027-03-28 01:00")) == "Sun 2027-03-28 03:00 +02:00"
  expect Zone { name: "St John's", offset: -210 }.show(0) == "Wed 1969-12-31 20:30 -03:30"
  expect paris().show(utc("9999-12-31 23:00")) == "Sat 10000-01-01 00:00 +01:00"
}

type NearEpoch = Int where -3000 <= it <= 3000

test "agrees with looking at the clock every minute" (
  offset: Offset,
  jumps: List<(u8, Offset)>,
  wall: NearEpoch,
) {
  zone = odd_zone(offset, jumps)
  var showing = List<Instant>(), reached = List<Instant>()
  for at in wall - day..=wall + day {
    shown = at + (zone.changes.last_where(change => change.at <= at)?.offset else offset)
    if shown == wall { showing.push(at) }
    if shown >= wall { reached.push(at) }
  }

  expect zone.first_reaches(wall) == reached[0]
  match showing.size {
    0 => expect zone.instant(Reading { wall }) fails :skipped
    1 => expect zone.instant(Reading { wall }) == showing[0]
    else => expect zone.instant(Reading { wall }) fails :repeated
  }
}
