// Every way of getting from one position to the next: a rest, and then the leg that follows it.
// "No plan exists" relies on this leaving out no legal way without saying so.
import ./aftermath
import ./clock { Instant }
import ./driver { Rule, daily_limit }
import ./network { Point, fixed, unbounded }
import ./position { ExtendedDays, Owed, Position, Week }
import ./rules { Kind, Role }
import ./tour { Tour }
import ./weeks

part rests, shortening, repaying, legs, extending, ending

// Something that ruled a move out. A size is the index of a stop.
pub type Obstacle = rule(Rule) | departure(Size) | arrival(Size)

// A strict search only makes legal moves, but may leave some out. A lenient one leaves none out,
// but may add some that aren't legal, so it's the one that can show that there's no plan.
pub type Mode = strict | lenient

// `width` is how many positions are kept at each stop. `bands` is how many ranges the lengths of a
// shortened rest are divided into. With none, a strict search shortens nothing, and a lenient one
// forgives the debts. Only a lenient one may ignore weeks.
pub data Settings {
  mode: Mode,
  width: Int,
  bands: Int = 0,
  ignores_weeks: Bool = false,
  spends_allowances: Bool = true,
} where mode is :lenient or not ignores_weeks

// The sets of debts that one rest may repay are limited too, as there can be very many.
fn Settings.most_repayments(self) -> Int { 8 + @width / 8 }

// What a search left out: positions beyond its width, lengths within a band, very long waits, and
// moves that would have spent an allowance.
pub data Omissions {
  positions: Bool = false,
  lengths: Bool = false,
  weeks: Bool = false,
  allowances: Bool = false,
}

// The latest time to leave a stop, given the fixed times there and beyond it.
pub data Cutoff { leave_by: Instant, cause: Obstacle }

// What's known about a stop before the search.
pub data Context {
  at: Size,
  driven: Int,  // in the tour, up to this stop
  cutoff: Cutoff?,
  has_departure_ahead: Bool,
}

pub fn contexts(tour: Tour) -> List<Context> {
  var driven = tour.stops.sum(stop => Int(stop.drive))
  var found: List<Context> = [
    Context { at: tour.last_stop(), driven, cutoff: none, has_departure_ahead: false },
  ]
  for at in reverse 0..tour.last_stop() {
    next = tour.stops[at + 1]
    later = found[found.size - 1]
    driven -= next.drive

    var cutoffs = List<Cutoff>()
    if tour.stops[at].depart is some(depart) {
      cutoffs.push(Cutoff { leave_by: depart, cause: :departure(at) })
    }

    if next.arrive_by is some(arrival) {
      cutoffs.push(Cutoff { leave_by: arrival - next.drive, cause: :arrival(at + 1) })
    }

    if later.cutoff is some(cutoff) {
      duty = next.drive + next.work_on_arrival + next.work_before_leaving
      cutoffs.push(Cutoff { ..cutoff, leave_by: cutoff.leave_by - duty })
    }

    has_departure_ahead = later.has_departure_ahead or tour.stops[at].depart is not none
    found.push(Context {
      at,
      driven,
      cutoff: cutoffs.min_by(each => each.leave_by),
      has_departure_ahead,
    })
  }

  found.reversed()
}

// The work that's left to spend, in steps of about one comparison between two positions.
pub data Budget { left: Int }
pub data OutOfEffort {}

pub fn Budget.spend(edit self, steps: Int) {
  @left -= steps
  if @left < 0 { fail OutOfEffort {} }
}

const steps_for_a_move = 60

// Collects the moves from one stop.
pub data Moves {
  context: Context,
  settings: Settings,
  found: List<Position> = [],
  obstacles: List<Obstacle> = [],
  omitted: Omissions,
}

// At the last stop, this keeps the best way to end the tour.
pub fn Moves.add_from(edit self, tour: Tour, from: Frozen<Position>, edit budget: Budget) {
  var position = position.continued(from, @context.at)
  if not @keep_fixed_times(tour, edit position) { return }
  for rested in take @rests(tour, position, edit budget) {
    if @context.at == tour.last_stop() {
      @end_tour(tour, rested, edit budget)
    } else {
      @travel(tour, rested, edit budget)
    }
  }
}

fn Moves.rest_end(self) -> Point { Point { variable: @context.at } }

// Returns `holds`, and notes the obstacle if it's false.
fn Moves.check(edit self, holds: Bool, obstacle: Obstacle) -> Bool {
  if not holds { @obstacles.push_unique(obstacle) }
  holds
}

// The same, for something that can only fail for lack of time.
fn Moves.check_time(edit self, holds: Bool) -> Bool {
  if @context.cutoff is some(cutoff) { @check(holds, cutoff.cause) } else { holds }
}

// Returns false if this search doesn't spend any.
fn Moves.spend_allowance(edit self, edit position: Position) -> Bool {
  if not @settings.spends_allowances {
    @omitted.allowances = true
    return false
  }

  if @settings.mode is :strict { position.allowances += 1 }
  true
}

fn Moves.keep_fixed_times(edit self, tour: Tour, edit position: Position) -> Bool {
  stop = tour.stops[@context.at]
  end = @rest_end()
  sets_off = end.plus(stop.work_before_leaving)
  edit network = position.network
  var holds = network.order(position.now, end) and network.order(fixed(tour.start()), end)
  if stop.depart is some(depart) {
    holds = @check(holds and network.pin(sets_off, depart), :departure(@context.at))
    if not holds { return false }
  } else if stop.allows is :no_rest {
    holds = holds and network.order(end, position.now)
  }

  if @context.cutoff is some(cutoff) {
    holds = holds and network.order(sets_off, fixed(cutoff.leave_by))
  }

  @check_time(holds)
}
