// Runs passes of the search, each wider or finer than the last, until one finds a timetable, one
// shows that there's none, or the effort is spent.
import ./moves { Budget, Settings }
import ./polish
import ./search { DeadEnd, Pass }
import ./timetable { Timetable }
import ./tour { Tour }

pub type Outcome = found(Timetable) | impossible(DeadEnd) | gave_up(Limit)

// A search reaches its `precision` if no more effort would help it.
pub type Limit = effort | precision

const first_width = 64
const growth = 4

// With allowances, it takes thousands of positions to rule out a month's tour, and the passes on
// the way there would use up the effort. So a lenient pass that has twice got stuck grows by this.
const leap = 64

// A series of passes, and the effort that it has had.
data Attempt { settings: Settings, spent: Int = 0 }

// Returns the first plan that a pass finds. This takes no notice of quiet hours.
pub fn choose(tour: Tour, edit budget: Budget) -> Outcome {
  claim if result is :found(found) { found.is_legal(tour) }
  claim if result is :impossible(_) { last conclusion returned some(:impossible(_)) }

  // These first run in order, so rests are only shortened if a pass without that has failed.
  first = Settings { mode: :strict, width: first_width }
  var attempts: List<Attempt> = [Attempt { settings: first }]
  if tour.rules.daily_rest.shorten is not none or tour.rules.weekly_rest.shorten is not none {
    attempts.push(Attempt { settings: Settings { ..first, bands: 1 } })
  }

  // Many tours need no allowance, and a pass that spends none is much quicker.
  if tour.rules.has_allowances() {
    attempts.insert(0, Attempt { settings: Settings { ..first, spends_allowances: false } })
  }

  // A tour with months to spare is only quick to rule out if the weeks are ignored.
  for ignores_weeks in [true, false] {
    attempts.push(Attempt { settings: Settings { ..first, mode: :lenient, ignores_weeks } })
  }

  while attempts.find_min_by(attempt => attempt.spent) is some(turn) {
    settings = attempts[turn].settings
    before = budget.left
    pass = search.run(tour, settings, edit budget) catch _ { return :gave_up(:effort) }
    if conclusion(tour, settings, pass) is some(outcome) { return outcome }

    if next_settings(tour, settings, pass) is some(next) {
      attempts[turn] = Attempt {
        settings: next,
        spent: attempts[turn].spent + before - budget.left,
      }
    } else {
      _ = attempts.remove(turn)
    }
  }

  :gave_up(:precision)
}

// Returns none if the pass settles nothing.
pub fn conclusion(tour: Tour, settings: Settings, pass: Pass) -> Outcome? {
  claim if result is some(:found(found)) { found.is_legal(tour) }

  // A pass that dropped a position, or a legal move, never counts as showing that there's no plan.
  claim if result is some(:impossible(_)) {
    pass.ending is :dead_end(_)
      and not pass.omitted.positions
      and not pass.omitted.weeks
      and not pass.omitted.allowances
      and (settings.mode is :lenient or not pass.omitted.lengths)
  }

  match pass.ending {
    :plan(proposed) => {
      _ = timetable.follow(tour, proposed) catch fault {
        if settings.mode is :strict { panic("the search proposed an illegal plan: {fault}") }
        return none
      }

      :found(polish.improved(tour, proposed))
    }
    :dead_end(dead_end) => {
      omitted = pass.omitted
      skipped_lengths = omitted.lengths and settings.mode is :strict
      if omitted.positions or omitted.weeks or omitted.allowances or skipped_lengths {
        none
      } else {
        :impossible(dead_end)
      }
    }
  }
}

// Returns none if another pass would only repeat this one, or a part of those that spend
// allowances.
fn next_settings(tour: Tour, settings: Settings, pass: Pass) -> Settings? {
  if not settings.spends_allowances { return none }
  wider = pass.omitted.positions and pass.ending is :dead_end(_)
  finer = pass.omitted.lengths and match settings.mode {
    :strict => settings.bands > 0
    :lenient => pass.ending is :plan(_) and not settings.ignores_weeks
  }

  if not wider and not finer { return none }
  leaps = tour.rules.has_allowances() and settings.mode is :lenient and settings.width > first_width
  factor = if leaps { leap } else { growth }
  Settings {
    ..settings,
    width: if wider { settings.width * factor } else { settings.width },
    bands: if finer { max(settings.bands * growth, 1) } else { settings.bands },
  }
}
