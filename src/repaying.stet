// The choices of which debts a rest repays.
part of moves

// A rest that has repaid some debts, up to `from`. `previous` is the deadline of the last of them,
// and the place that it had in the list of debts.
data Repaying { position: Position, from: Point, previous: (Point, Size)? = none }

fn start_repaying(tour: Tour, take position: Position) -> Repaying {
  from = position.now.plus(tour.rules.repayment_start(tour.rules.need(position.rest.roles)))
  Repaying { position, from }
}

// Returns a position for each set of debts that the rest has time to repay, apart from the empty
// set. A set is only tried in the order of its deadlines, which works if any order does.
fn Moves.repayments(
  edit self,
  tour: Tour,
  position: Position,
  edit budget: Budget,
) -> List<Position> {
  var found = List<Position>()
  if position.debts.is_empty() or not tour.stops[@context.at].allows_repayment() { return found }
  var waiting: List<Repaying> = [start_repaying(tour, position)]
  while waiting.pop() is some(partial) {
    if partial.previous is not none { found.push(partial.position) }
    var longer = List<Repaying>()
    for index, debt in partial.position.debts {
      if longer.size == @settings.most_repayments() {
        @omitted.positions = true
        break
      }

      if debt.source is :shortened(:stop(at), _) and at == @context.at { continue }
      if partial.previous is some((due, place)) {
        if not can_precede(partial.position, due, debt.due, wins_tie: place <= index) { continue }
      }

      var next = partial.repay(index, edit budget) else continue
      if not @check_time(next.position.network.order(next.from, @rest_end())) { continue }
      next.position.rest.repays.push(debt.source)
      next.position.idle += @cost_of_rest(tour, debt.minutes)
      longer.push(next)
    }

    waiting.append(longer.reversed())
    if found.size >= @settings.most_repayments() and not waiting.is_empty() {
      @omitted.positions = true
      break
    }
  }

  found
}

fn can_precede(position: Position, due: Point, other_due: Point, wins_tie: Bool) -> Bool {
  position.network.most(other_due, due) >= if wins_tie { 0 } else { 1 }
}

// Repays one more debt, or returns none if that would be after its deadline.
fn Repaying.repay(self, index: Size, edit budget: Budget) -> Repaying? {
  budget.spend(steps_for_a_move + 10 * @position.debts.size)
  var position = copy @position
  debt = position.debts.remove(index)
  from = @from.plus(debt.minutes)
  if not position.network.order(from, debt.due) { return none }
  Repaying { position, from, previous: (debt.due, index) }
}

// Drops the times from which a debt is bound to be late.
fn Moves.can_still_repay(edit self, tour: Tour, edit position: Position) -> Bool {
  from = position.now.plus(tour.rules.repayment_start(0))
  for debt in position.debts {
    is_in_time = position.network.order(from.plus(debt.minutes), debt.due)
    if not @check(is_in_time, :rule(:repaid_in_time(debt.source))) { return false }
  }

  true
}
