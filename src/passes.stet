// Runs passes of the search, each wider or finer than the last, until one finds a timetable, one
// shows that there's none, or the effort is spent.
import ./credit
import ./moves { Budget, Settings }
import ./rules { Rules }
import ./search { DeadEnd, Pass }
import ./timetable { Timetable }
import ./tour { Tour }

pub type Outcome = found(Timetable) | impossible(DeadEnd) | gave_up(Limit)

// A search reaches its `precision` if no more effort would help it.
pub type Limit = effort | precision

const first_width = 64
const growth = 4

// With allowances, it takes thousands of positions to rule out a month's tour, and the passes on
// the way there would use up the effort. So a lenient pass that has twice got stuck grows by this.
const leap = 64

// A series of passes, and the effort that it has had.
data Attempt { settings: Settings, spent: Int = 0 }

// Returns the first plan that a pass finds. This takes no notice of quiet hours.
pub fn choose(tour: Tour, edit budget: Budget) -> Outcome {
  claim if result is :found(found) { found.is_legal(tour) }
  claim if result is :impossible(_) { last conclusion returned some(:impossible(_)) }

  // The series that has had the least effort goes next. On a tie that's the earliest, so their
  // first passes run in order.
  var attempts = first_passes(tour.rules).map(settings => Attempt { settings })
  while attempts.find_min_by(attempt => attempt.spent) is some(turn) {
    settings = attempts[turn].settings
    before = budget.left
    pass = search.run(tour, settings, edit budget) catch _ { return :gave_up(:effort) }
    if conclusion(tour, settings, pass) is some(outcome) { return outcome }

    if next_settings(tour, settings, pass) is some(next) {
      attempts[turn] = Attempt {
        settings: next,
        spent: attempts[turn].spent + before - budget.left,
      }
    } else {
      _ = attempts.remove(turn)
    }
  }

  :gave_up(:precision)
}

// Returns the pass that begins each series, in the order in which they run.
fn first_passes(rules: Rules) -> List<Settings> {
  strict = Settings { mode: :strict, width: first_width }
  lenient = Settings { mode: :lenient, width: first_width }
  may_shorten = rules.daily_rest.shorten is not none or rules.weekly_rest.shorten is not none

  // Many tours need no allowance, and a pass that spends none is much quicker.
  var firsts = List<Settings>()
  if rules.has_allowances() { firsts.push(Settings { ..strict, spends_allowances: false }) }

  // Rests are only shortened if a pass without that has failed.
  firsts.push(strict)
  if may_shorten { firsts.push(Settings { ..strict, bands: 1 }) }

  // A tour with months to spare is only quick to rule out if the weeks are ignored.
  firsts.push(Settings { ..lenient, ignores_weeks: true })
  firsts.push(lenient)
  firsts
}

// Returns none if the pass settles nothing.
pub fn conclusion(tour: Tour, settings: Settings, pass: Pass) -> Outcome? {
  claim if result is some(:found(found)) { found.is_legal(tour) }

  // A pass that dropped a position, or a legal move, never counts as showing that there's no plan.
  claim if result is some(:impossible(_)) {
    pass.ending is :dead_end(_)
      and not pass.omitted.positions
      and not pass.omitted.weeks
      and not pass.omitted.allowances
      and (settings.mode is :lenient or not pass.omitted.lengths)
  }

  match pass.ending {
    :plan(proposed) => {
      _ = timetable.follow(tour, proposed) catch fault {
        if settings.mode is :strict { panic("the search proposed an illegal plan: {fault}") }
        return none
      }

      :found(credit.timetable_with_credit(tour, proposed))
    }
    :dead_end(dead_end) => {
      omitted = pass.omitted
      skipped_lengths = omitted.lengths and settings.mode is :strict
      if omitted.positions or omitted.weeks or omitted.allowances or skipped_lengths {
        none
      } else {
        :impossible(dead_end)
      }
    }
  }
}

// Returns the next pass in this one's series. It's wider if this one dropped positions and got
// stuck, and finer if more lengths for shortened rests could help. If it would be neither, the
// series ends.
fn next_settings(tour: Tour, settings: Settings, pass: Pass) -> Settings? {
  // The pass that spends no allowance is only a quick first try. The other strict passes can make
  // all of its moves, so widening it too would spend the effort on those twice.
  if not settings.spends_allowances { return none }

  wider = pass.omitted.positions and pass.ending is :dead_end(_)

  // A strict series with no bands is the one that shortens nothing, and it stays so. A lenient pass
  // that ends in a plan has found an illegal one, which finer bands may rule out.
  finer = pass.omitted.lengths and match settings.mode {
    :strict => settings.bands > 0
    :lenient => pass.ending is :plan(_) and not settings.ignores_weeks
  }

  if not wider and not finer { return none }
  leaps = tour.rules.has_allowances() and settings.mode is :lenient and settings.width > first_width
  factor = if leaps { leap } else { growth }
  Settings {
    ..settings,
    width: if wider { settings.width * factor } else { settings.width },
    bands: if finer { max(settings.bands * growth, 1) } else { settings.bands },
  }
}
