// Reads a tour from JSON. Local times become instants here, and mistakes are named by their path.
import json { Json }
import ./clock { Change, Instant, TimeOfDay, Zone }
import ./debts { Debt }
import ./history { History, Period }
import ./marks { Mark, Mismatch }
import ./rules { BreakRule, DrivingLimits, Length, Level, Minutes, RestRule, Rules }
import ./tour { QuietHours, Stop, Tour }
import ./weeks { Weekday, Weeks }

pub data Invalid { path: Text, reason: Text }

data File is Json {
  zones: List<ZoneEntry>,
  rules: RulesEntry,
  history: HistoryEntry? = none,
  start: Text,
  quiet_hours: QuietEntry? = none,
  stops: List<StopEntry>,
}

data ZoneEntry { name: Text, offset: Text, changes: List<ChangeEntry> = [] }
data ChangeEntry { at: Text, offset: Text }

data RulesEntry {
  driving: DrivingLimits,
  week_starts: WeekEntry,
  breaks: BreakRule,
  daily_rest: RestRule,
  weekly_rest: RestRule,
  repayment_after: Minutes = 0,
}

data WeekEntry { day: Weekday, time: Text, zone: Text }

data HistoryEntry {
  from: Text,
  zone: Text,
  periods: List<PeriodEntry> = [],
  debts: List<DebtEntry> = [],
}

type Doing = drive | work | rest
data PeriodEntry { activity: Doing, until: Text, zone: Text? = none, counts_as: Mark? = none }
data DebtEntry { minutes: Length, due: Text }

data QuietEntry { from: Text, until: Text }

data StopEntry {
  place: Text,
  zone: Text,
  drive: Length? = none,
  allows: Level? = none,
  work_on_arrival: Minutes? = none,
  work_before_leaving: Minutes? = none,
  arrive_by: Text? = none,
  depart: Text? = none,
}

pub fn read_tour(source: [u8]) -> Tour {
  file = json.decode_strict<File>(source) catch e {
    fail Invalid { path: e.path, reason: "{e.reason}" }
  }

  if file.stops.size < 2 {
    fail Invalid { path: "stops", reason: "needs at least two stops" }
  }

  zones = read_zones(file.zones)
  rules = read_rules(file.rules, zones)
  var stops = List<Stop>()
  for at, entry in file.stops { stops.push(read_stop(entry, at, file.stops.size - 1, zones)) }

  start = read_time(file.start, zones[stops[0].zone], "start")
  past = if file.history is some(entry) {
    read_history(entry, zones)
  } else {
    History { from: start }
  }

  end = past.periods.last()?.until else past.from
  if end != start {
    ends = zones[stops[0].zone].show(end)
    fail Invalid { path: "start", reason: "must be when the history ends, which is {ends}" }
  }

  opening = past.replay(rules) catch e {
    fail Invalid { path: "history.periods[{e.period}].counts_as", reason: explain(e.mismatch) }
  }

  quiet_hours = file.quiet_hours.map(entry => read_quiet_hours(entry))
  Tour { rules, zones, opening, stops, quiet_hours }
}

fn explain(mismatch: Mismatch) -> Text {
  match mismatch {
    :too_short => "the rest is too short to count as that under these rules"
    :short_before_work =>
      "a short rest can't come first, since the driver is taken to be fully rested. "
        + "Begin the history earlier, or list the debt in history.debts"
    :reduced_before_work =>
      "a reduced rest can't come first, since the driver is taken to be fully rested. "
        + "Begin the history earlier"
    :no_reducing => "can't be reduced, since rules.daily_rest has no reduce"
    :none_left => "no reduced rest was left by then"
  }
}

fn read_zones(entries: [ZoneEntry]) -> List<Zone> {
  var zones = List<Zone>()
  for index, entry in entries {
    path = "zones[{index}]"
    if zones.any(zone => zone.name == entry.name) {
      fail Invalid { path: "{path}.name", reason: "is already the name of a zone" }
    }

    var changes = List<Change>()
    for number, change in entry.changes {
      at_path = "{path}.changes[{number}].at"
      some(clock.Reading { wall, offset: some(offset) }) = clock.parse_reading(change.at)
        else fail Invalid {
          path: at_path,
          reason: "must be a time with an offset, such as 2027-03-28 01:00Z",
        }

      if changes.last() is some(previous) and previous.at >= wall - offset {
        fail Invalid { path: at_path, reason: "must be after the change before it" }
      }

      changes.push(Change {
        at: wall - offset,
        offset: read_offset(change.offset, "{path}.changes[{number}].offset"),
      })
    }

    zones.push(Zone {
      name: entry.name,
      offset: read_offset(entry.offset, "{path}.offset"),
      changes,
    })
  }

  zones
}

fn read_offset(text: Str, path: Str) -> clock.Offset {
  clock.parse_offset(text) else fail Invalid { path, reason: "must be an offset such as +01:00" }
}

fn find_zone(zones: [Zone], name: Str, path: Str) -> Size {
  zones.find_where(zone => zone.name == name)
    else fail Invalid { path, reason: "{json.quote(name)} isn't in the table of zones" }
}

fn read_time(text: Str, zone: Zone, path: Str) -> Instant {
  reading = clock.parse_reading(text)
    else fail Invalid { path, reason: "must be a local time such as 2027-03-28 08:30" }
  zone.instant(reading) catch unclear {
    fail Invalid { path, reason: "{text} in {zone.name} {unclear.message}" }
  }
}

fn read_time_of_day(text: Str, path: Str) -> TimeOfDay {
  clock.parse_time_of_day(text) else fail Invalid { path, reason: "must be a time such as 00:00" }
}

fn read_quiet_hours(entry: QuietEntry) -> QuietHours {
  from = read_time_of_day(entry.from, "quiet_hours.from")
  until = read_time_of_day(entry.until, "quiet_hours.until")
  if from == until {
    fail Invalid { path: "quiet_hours", reason: "from and until must differ" }
  }

  QuietHours { from, until }
}

fn read_rules(entry: RulesEntry, zones: [Zone]) -> Rules {
  zone = zones[find_zone(zones, entry.week_starts.zone, "rules.week_starts.zone")]
  time = read_time_of_day(entry.week_starts.time, "rules.week_starts.time")
  if entry.weekly_rest.reduce is not none {
    fail Invalid { path: "rules.weekly_rest.reduce", reason: "only applies to daily_rest" }
  }

  Rules {
    driving: entry.driving,
    weeks: Weeks(zone, entry.week_starts.day, time),
    breaks: entry.breaks,
    daily_rest: entry.daily_rest,
    weekly_rest: entry.weekly_rest,
    repayment_after: entry.repayment_after,
  }
}

fn read_history(entry: HistoryEntry, zones: [Zone]) -> History {
  home = zones[find_zone(zones, entry.zone, "history.zone")]
  from = read_time(entry.from, home, "history.from")

  var periods = List<Period>()
  for index, period in entry.periods {
    path = "history.periods[{index}]"
    zone = zones[find_zone(zones, period.zone else entry.zone, "{path}.zone")]
    until = read_time(period.until, zone, "{path}.until")
    if until <= (periods.last()?.until else from) {
      fail Invalid { path: "{path}.until", reason: "must be after the period begins" }
    }

    if period.counts_as is not none and period.activity is not :rest {
      fail Invalid {
        path: "{path}.counts_as",
        reason: "is for a rest, and must be break, reduced, daily or weekly",
      }
    }

    activity: history.Activity = match period.activity {
      :drive => :drive
      :work => :work
      :rest => :rest(period.counts_as)
    }

    periods.push(Period { activity, until })
  }

  var debts = List<Debt>()
  for index, debt in entry.debts {
    due = read_time(debt.due, home, "history.debts[{index}].due")
    debts.push(Debt { source: :listed(index), minutes: debt.minutes, due })
  }

  History { from, periods, debts }
}

fn read_stop(entry: StopEntry, at: Size, last: Size, zones: [Zone]) -> Stop {
  path = "stops[{at}]"
  if misplaced_field(entry, at == 0, at == last) is some(field) {
    which = if at == 0 { "first" } else { "last" }
    fail Invalid { path: "{path}.{field}", reason: "doesn't apply to the {which} stop" }
  }

  if at > 0 and entry.drive is none { fail Invalid { path: "{path}.drive", reason: "is needed" } }

  is_end = at == 0 or at == last
  if is_end and entry.allows is some(level) and level is not :weekly {
    fail Invalid { path: "{path}.allows", reason: "the first and last stops allow every rest" }
  }

  zone = find_zone(zones, entry.zone, "{path}.zone")
  Stop {
    place: entry.place,
    zone,
    drive: entry.drive else 0,
    allows: if is_end { :weekly } else { entry.allows else Level.no_rest },
    work_on_arrival: entry.work_on_arrival else 0,
    work_before_leaving: entry.work_before_leaving else 0,
    arrive_by: entry.arrive_by.map(text => read_time(text, zones[zone], "{path}.arrive_by")),
    depart: entry.depart.map(text => read_time(text, zones[zone], "{path}.depart")),
  }
}

fn misplaced_field(entry: StopEntry, is_first: Bool, is_last: Bool) -> Str? {
  if is_first and entry.drive is not none { return "drive" }
  if is_first and entry.arrive_by is not none { return "arrive_by" }
  if is_first and entry.work_on_arrival is not none { return "work_on_arrival" }
  if is_last and entry.depart is not none { return "depart" }
  if is_last and entry.work_before_leaving is not none { return "work_before_leaving" }
  none
}
