// One pass along the tour. At each stop it keeps the positions that no other one covers, up to a
// limit, and at the end it gives the best one's rests their lengths.
import ./moves { Budget, Moves, Obstacle, Omissions, Settings }
import ./network { Point }
import ./position { Outlook, Pattern, Position }
import ./timetable { Plan }
import ./tour { Tour }

// No position got beyond this stop.
pub data DeadEnd { stop: Size, obstacles: List<Obstacle> }

pub type Ending = plan(Plan) | dead_end(DeadEnd)

pub data Pass { ending: Ending, omitted: Omissions }

// One position can have many moves, so a stop's positions are thinned whenever they'd fill the
// width this many times. That bounds the memory, and is seldom enough that few are compared again.
const widths_before_thinning = 16

// Positions that have spent more than the fewest allowances may be the only ones that can finish,
// so they get places too. They share up to about this many widths, so that a pass doesn't slow down
// with each allowance that a long tour may spend.
const widths_for_spenders = 2

pub fn run(tour: Tour, settings: Settings, edit budget: Budget) -> Pass {
  var frontier: List<Frozen<Position>> = [Frozen.of(Position.at_start(tour))]
  var omitted = Omissions {}
  for context in moves.contexts(tour) {
    var next = Moves { context, settings, omitted }
    for from in frontier {
      next.add_from(tour, from, edit budget)
      if next.found.size > widths_before_thinning * settings.width {
        thin(tour, edit next, edit budget)
      }
    }

    if context.at < tour.last_stop() { thin(tour, edit next, edit budget) }

    omitted = next.omitted
    if next.found.is_empty() {
      return Pass {
        ending: :dead_end(DeadEnd { stop: context.at, obstacles: next.obstacles }),
        omitted,
      }
    }

    frontier = next.found.map(found => Frozen.of(found))
  }

  Pass { ending: :plan(choose_lengths(tour, frontier[0])), omitted }
}

// Keeps the most promising positions that no other covers.
fn thin(tour: Tour, edit next: Moves, edit budget: Budget) {
  positions = replace(edit next.found, [])
  outlooks =
    positions.map(position => position.outlook(tour.rules, next.settings.spends_allowances))

  // On a tie, the margins put a position before those that it covers.
  lateness = positions.map(position => position.lateness(tour.rules))
  var order = List.filled_by(positions.size, index => index)
  order.sort_with((a, b) => {
    if lateness[a] != lateness[b] { return lateness[a] < lateness[b] }
    outlooks[a].margins > outlooks[b].margins
  })

  // Spending an allowance puts a position ahead, so it only competes with those that have spent as
  // many. Those that have spent the fewest get the whole width, and the others share some more.
  order.sort_by_int(index => positions[index].allowances)
  tiers = order.chunks_by(index => positions[index].allowances).list()
  patterns = positions.map(position => position.pattern())
  width = next.settings.width
  var kept = List<Int>()
  for number, tier in tiers {
    places = if number == 0 { width } else { (widths_for_spenders * width).ceil_div(tiers.size) }
    if not keep_best(outlooks, patterns, tier, places, edit kept, edit budget) {
      next.omitted.positions = true
    }
  }

  next.found = kept.map(index => positions[index])
}

// Keeps the first positions in `order` that none covers. Returns false if there were too many.
fn keep_best(
  outlooks: [Outlook],
  patterns: [Pattern],
  order: [Int],
  places: Int,
  edit kept: List<Int>,
  edit budget: Budget,
) -> Bool {
  // Each pattern first gets an equal share of the places, or else a crowd of positions that differ
  // only in their debts could push out the one way of dividing the days that works.
  share = max(places / Set.of(order.map(index => patterns[index])).size, 1)
  full = kept.size + places
  var taken = Map<Pattern, Int>(), deferred = List<Int>()
  for index in order {
    if kept.size == full or (taken.get(patterns[index]) else 0) == share {
      deferred.push(index)
    } else if not is_covered(outlooks, kept, index, edit budget) {
      kept.push(index)
      taken.increment(patterns[index])
    }
  }

  for index in deferred {
    if is_covered(outlooks, kept, index, edit budget) { continue }
    if kept.size == full { return false }
    kept.push(index)
  }

  true
}

fn is_covered(outlooks: [Outlook], kept: [Int], index: Int, edit budget: Budget) -> Bool {
  rival = kept.find_last_where(other => outlooks[other].covers(outlooks[index]))
  budget.spend(kept.size - (rival else 0))
  rival is not none
}

// Works back from the earliest end, fixing the end of each rest in turn. Whatever is chosen within
// one network, the networks before it can still be met.
fn choose_lengths(tour: Tour, last: Frozen<Position>) -> Plan {
  var steps: List<Frozen<Position>> = [last]
  while steps[steps.size - 1].before is some(before) { steps.push(before) }
  steps.reverse()

  // The rest at stop `at` begins at `steps[at].now`, and is chosen in `steps[at + 1]`.
  var plan = steps[1..].map(step => step.rest), later = copy last.network
  var rest_end = 0
  for at in reverse 0..tour.stops.size {
    var network = copy steps[at + 1].network
    if not network.meet(later) { panic("a network only narrows the one before it") }
    arrival = steps[at].now
    is_early = at == tour.last_stop() or takes_up_slack(tour, plan, at)
    start = if is_early { network.earliest(arrival) } else { network.latest(arrival) }
    if not network.pin(arrival, start) { panic("a network's bounds can be reached") }

    if at == tour.last_stop() {
      rest_end = network.earliest(Point { variable: at })
      if not network.pin(Point { variable: at }, rest_end) {
        panic("a network's bounds can be reached")
      }
    }

    if tour.stops[at].allows is not :no_rest { plan[at].length = rest_end - start }
    rest_end = start - arrival.offset
    later = network
  }

  plan
}

// Time to spare goes into a shortened rest if one could use it, or else into the night before it,
// and never into a break.
fn takes_up_slack(tour: Tour, plan: Plan, at: Size) -> Bool {
  for earlier in reverse 0..at + 1 {
    if plan[earlier].roles.shortens_any() { return earlier == at }
    if tour.stops[earlier].depart is not none { break }
  }

  tour.rules.is_overnight(plan[at].roles)
}
