// Plans a tour from start to finish: it finds a plan and improves it, or says why there's none.
import ./blame
import ./holding
import ./moves { Budget }
import ./passes { Outcome }
import ./spare_time
import ./thrift
import ./tour { Tour }

pub fn plan(tour: Tour, effort: Int) -> Outcome {
  claim if result is :found(found) { found.is_legal(tour) }

  // Running out of effort, or of passes to try, is never taken to mean that there's no plan.
  claim if result is :impossible(_) { last passes.conclusion returned some(:impossible(_)) }

  var budget = Budget { left: effort }
  match passes.choose(tour, edit budget) {
    :found(first) => {
      // This may replace the whole plan, so it comes before any work that would then be lost.
      thrifty = thrift.least_costly(tour, first, effort)

      // This moves departures with no regard to quiet hours, so it would undo a hold.
      unheld = spare_time.shared_out(tour, thrifty)

      // So holds come last, and start from the very timetable that the tour has with no quiet
      // hours.
      :found(holding.until_morning(tour, unheld, edit budget))
    }
    :impossible(dead_end) => :impossible(blame.with_fixed_times(tour, dead_end, edit budget))
    :gave_up(limit) => :gave_up(limit)
  }
}
