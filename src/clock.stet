// Time zones, and times as people write them. The rest of the program only sees instants, so a
// clock change can't alter a length of time.
import time

pub const day = 1440

// Minutes since the start of 1970 in UTC.
pub type Instant = Int

// What a clock on the wall shows, in minutes since it showed the start of 1970.
pub type WallTime = Int

// Minutes after midnight.
pub type TimeOfDay = Int where 0 <= it < day

// How many minutes a zone's clocks are ahead of UTC.
pub type Offset = Int where -day < it < day

pub data Change { at: Instant, offset: Offset }

// `offset` applies until the first change.
pub data Zone { name: Text, offset: Offset, changes: List<Change> = [] }
  where every i in 1..changes.size { changes[i - 1].at < changes[i].at }

// A time from the input. Its offset tells apart the two times that a clock shows twice.
pub data Reading { wall: WallTime, offset: Offset? = none }

pub table Unclear | message: Str {
  skipped         | "never happens, since the clocks skip it"
  repeated        | "happens twice, so add its offset, as in 02:30 +01:00"
  wrong_offset    | "has an offset that the zone doesn't have then"
}

// For claims: the zone's offset is that of the last change that has happened.
pub spec fn offset_in(zone: Zone, at: Int) -> Int {
  opaque

  claim -day < result < day

  zone.changes.last_where(change => change.at <= at)?.offset else zone.offset
}

// For claims: watches the clocks from `from`, a minute at a time, until they've reached `wall`.
pub spec fn watched_until(zone: Zone, wall: Int, from: Int) -> Int {
  decreases wall + day - from
  claim from <= result and result + offset_in(zone, result) >= wall
  claim every at in from..result { at + offset_in(zone, at) < wall }

  if from + offset_in(zone, from) >= wall { from } else { watched_until(zone, wall, from + 1) }
}

// Says whether an instant is before the change with this index, if there were one for every index.
spec fn comes_before(zone: Zone, at: Int, index: Int) -> Bool {
  index >= zone.changes.size or (index >= 0 and at < zone.changes[index].at)
}

proof fn offset_between(zone: Zone, at: Int, count: Int) {
  require comes_before(zone, at, count) and not comes_before(zone, at, count - 1)

  about comes_before(zone, at, count)
  claim offset_in(zone, at) == if count == 0 { zone.offset } else { zone.changes[count - 1].offset }
}

fn Zone.changes_until(self, at: Instant) -> Size {
  claim result <= @changes.size
  claim every index, change in @changes { (index < result) == (change.at <= at) }

  @changes.partition_point(change => change.at <= at)
}

fn Zone.offset_after(self, change_count: Size) -> Offset {
  if change_count == 0 { @offset } else { @changes[change_count - 1].offset }
}

pub fn Zone.offset_at(self, at: Instant) -> Offset {
  claim result == offset_in(self, at)

  @offset_after(@changes_until(at))
}

pub fn Zone.wall_time(self, at: Instant) -> WallTime { at + @offset_at(at) }

// Returns the one instant at which the zone's clocks show this reading.
pub fn Zone.instant(self, reading: Reading) -> Instant {
  claim if succeeds { result + offset_in(self, result) == reading.wall }

  // A time is never guessed at: it's the only one that fits, or the one with the given offset.
  claim if succeeds and reading.offset is some(offset) { offset_in(self, result) == offset }
  claim if succeeds and reading.offset is none {
    every at: Int {
      if at + offset_in(self, at) == reading.wall { at == result }
    }
  }

  if reading.offset is some(offset) {
    if @offset_at(reading.wall - offset) != offset { fail Unclear.wrong_offset }
    return reading.wall - offset
  }

  var found: Instant? = none
  for count in @changes_until(reading.wall - day)..@changes_until(reading.wall + day) + 1 {
    invariant every other: Int {
      fits = other + offset_in(self, other) == reading.wall
      if fits and comes_before(self, other, count - 1) { found == other }
    }

    at = reading.wall - @offset_after(count)
    if @wall_time(at) != reading.wall { continue }
    if found is some(earlier) and earlier != at { fail Unclear.repeated }
    found = at
  }

  found else fail Unclear.skipped
}

// Returns the first instant at which the clocks show `wall`, or have jumped past it.
pub fn Zone.first_reaches(self, wall: WallTime) -> Instant {
  claim result == watched_until(self, wall, wall - day)

  var count = @changes_until(wall - day), at = wall - @offset_after(count)
  while @changes.get(count) is some(change) and change.at <= at {
    invariant wall - day < at and at + @offset_after(count) >= wall
    invariant every earlier in wall - day..at {
      if comes_before(self, earlier, count) { earlier + offset_in(self, earlier) < wall }
    }

    at = max(change.at, wall - change.offset)
    count += 1
  }

  proof offset_between(self, at, count)
  at
}

// Reads "08:30" as minutes since midnight.
pub fn parse_time_of_day(text: Str) -> Int? {
  (hour_digits, some(minute_digits)) = text.cut(':') else return none
  if hour_digits.size != 2 or minute_digits.size != 2 { return none }
  hour = try hour_digits.parse_digits(10)
  minute = try minute_digits.parse_digits(10)
  if hour < 24 and minute < 60 { Int(hour) * 60 + Int(minute) } else { none }
}

// Reads "+01:00", "-03:30" or "Z".
pub fn parse_offset(text: Str) -> Offset? {
  if text == "Z" { return 0 }
  if text.strip_prefix("-") is some(behind) { return Offset.of(-(try parse_time_of_day(behind))) }
  Offset.of(try parse_time_of_day(try text.strip_prefix("+")))
}

// Reads "2027-03-28 08:30", which may have a T for its space, and an offset after it.
pub fn parse_reading(text: Str) -> Reading? {
  if text.size < 16 or not text.is_ascii() or text[10] is not ' ' | 'T' { return none }
  date = try time.Date.parse(text[..10])
  wall = date.day_number() * day + try parse_time_of_day(text[11..16])
  if text.size == 16 { return Reading { wall } }
  Reading { wall, offset: try parse_offset(text[16..].trim_prefix(" ")) }
}

// Writes a length of time as hours and minutes, such as "4:30".
pub fn hours(minutes: Int) -> Text { "{minutes / 60}:{(minutes % 60).zero_pad(2)}" }

const day_names: [Str; 7] = ["Mon", "Tue", "Wed", "Thu", "Fri", "Sat", "Sun"]
const days_in_400_years = 146_097

// Writes an instant in local time, such as "Sun 2027-03-28 08:30 +02:00".
pub fn Zone.show(self, at: Instant) -> Text {
  wall = @wall_time(at)
  days = wall.floor_div(day)

  // The calendar repeats every 400 years, so this also shows a deadline that no Date can hold.
  date = time.Date.from_day_number(days.floor_mod(days_in_400_years))
  year = date.year + 400 * days.floor_div(days_in_400_years)
  date_text = "{year.zero_pad(4)}-{date.month.zero_pad(2)}-{date.day.zero_pad(2)}"

  offset = @offset_at(at)
  offset_text = "{if offset < 0 { "-" } else { "+" }}{hours(offset.abs()).pad_start(5, '0')}"
  time_text = hours(wall.floor_mod(day)).pad_start(5, '0')
  "{day_names[date.weekday() - 1]} {date_text} {time_text} {offset_text}"
}
