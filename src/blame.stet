// A pass only notes what was in its way at the stop where it ended. But a fixed time that's still
// ahead may have left no time for a rest before that, so this finds out whether to name it too.
import ./moves { Budget, Obstacle, Settings }
import ./search { DeadEnd }
import ./tour { Tour }

const width = 64

pub fn with_fixed_times(tour: Tour, take dead_end: DeadEnd, edit budget: Budget) -> DeadEnd {
  at = dead_end.stop

  // Whoever leaves in time for the cutoff is in time for all that's beyond it.
  cutoff = moves.contexts(tour)[at].cutoff else return dead_end
  var suspects: List<Obstacle> = [cutoff.cause]
  if tour.stops[at].depart is not none { suspects.push_unique(:departure(at)) }
  suspects.retain(suspect => not dead_end.obstacles.has(suspect))
  if not suspects.is_empty() and not is_stuck_anyway(tour, dead_end, edit budget) {
    dead_end.obstacles.append(suspects)
  }

  dead_end
}

// Says whether a quick pass shows that the fixed times that aren't named make no difference.
fn is_stuck_anyway(tour: Tour, dead_end: DeadEnd, edit budget: Budget) -> Bool {
  var stops = copy tour.stops
  for at in dead_end.stop..tour.last_stop() {
    if not dead_end.obstacles.has(:departure(at)) { stops[at].depart = none }
    if not dead_end.obstacles.has(:arrival(at + 1)) { stops[at + 1].arrive_by = none }
  }

  settings = Settings { mode: :lenient, width, ignores_weeks: true }
  pass = search.run(Tour { ..tour, stops }, settings, edit budget) catch _ { return false }
  pass.ending is :dead_end(other) and other.stop <= dead_end.stop and not pass.omitted.positions
}
