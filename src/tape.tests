// What a driver did in each minute, and the totals that come of counting them. It calls none of the
// program's code, so keep it that way.
import ./clock_model { week_of, week_start }
import ./driver { Totals }
import ./rules { Role, Rules }

pub type Minute = driving | working | resting

// `days_begin` has the end of each complete daily rest.
pub data Tape { from: Int, minutes: List<Minute> = [], days_begin: List<Int> = [] }

pub fn Tape.now(self) -> Int { @from + @minutes.size }

pub fn Tape.add(edit self, minute: Minute, count: Int) { @minutes.grow_by(count, minute) }

pub fn Tape.has_worked_before(self, at: Int) -> Bool {
  @minutes[..at - @from].any(minute => minute != :resting)
}

fn Tape.driven(self, start: Int, end: Int) -> Int {
  if end <= max(start, @from) { return 0 }
  @minutes[max(start - @from, 0)..end - @from].count(minute => minute is :driving)
}

pub data Break { end: Int, role: Role, is_whole: Bool }

// Returns the time off that counts as a break or a part of one.
pub fn Tape.breaks(self, rules: Rules) -> List<Break> {
  var found = List<Break>(), end = @from, parts = 0
  for run in @minutes.chunks_by(minute => minute is :resting) {
    end += run.size
    if run[0] is not :resting or not @has_worked_before(end) { continue }
    if run.size >= rules.breaks.minimum {
      found.push(Break { end, role: :full, is_whole: true })
      parts = 0
    } else if parts < rules.breaks.split.size and run.size >= rules.breaks.split[parts] {
      found.push(Break { end, role: :part(parts), is_whole: parts == rules.breaks.split.size - 1 })
      parts = (parts + 1) % rules.breaks.split.size
    }
  }

  found
}

// The week is given, since the instant at which one ends is also that at which the next begins.
pub fn Tape.totals(self, rules: Rules, at: Int, week: Int) -> Totals {
  last_break = @breaks(rules).last_where(each => each.is_whole and each.end <= at)
  Totals {
    continuous: @driven(last_break?.end else @from, at),
    daily: @driven(@days_begin.last_where(begins => begins <= at) else @from, at),
    week: @driven(week_start(rules.weeks, week), at),
    last_week: @driven(week_start(rules.weeks, week - 1), week_start(rules.weeks, week)),
  }
}

// Returns each day's first minute of driving over `daily`, if its week had an extended day left.
pub fn Tape.extensions(self, rules: Rules) -> List<Int> {
  extend = rules.driving.extend else return []
  var found = List<Int>(), daily = 0
  for index, minute in @minutes {
    now = @from + index
    if @days_begin.has(now) { daily = 0 }
    if minute is not :driving { continue }
    daily += 1
    if daily == rules.driving.daily + 1 and in_same_week(rules, found, now) < extend.times {
      found.push(now)
    }
  }

  found
}

pub fn in_same_week(rules: Rules, minutes: [Int], at: Int) -> Int {
  minutes.count(minute => week_of(rules.weeks, minute) == week_of(rules.weeks, at))
}

// Says whether this minute's day has been extended by then.
pub fn Tape.is_extended(self, extensions: [Int], minute: Int) -> Bool {
  day_began = @days_begin.last_where(begins => begins <= minute) else @from
  extensions.any(first_over => day_began <= first_over <= minute)
}
