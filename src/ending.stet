// The ways to end the tour: a rest on arrival, and then a schedule for all that's left.
part of moves

// Only the best ending is kept.
fn Moves.end_tour(edit self, tour: Tour, take position: Position, edit budget: Budget) {
  need = tour.rules.need(position.rest.roles)
  position.idle += need
  after_rest = @rest_end().plus(aftermath.changeover)
  @recover(tour, position, if need == 0 { position.now } else { after_rest }, edit budget)

  if not @could_be_best(position) { return }
  for repaid in @repayments(tour, position, edit budget) {
    @recover(tour, repaid, after_rest, edit budget)
  }
}

// Further choices never improve a position's rank.
fn Moves.could_be_best(self, position: Position) -> Bool {
  @found.all(best => position.rank() < best.rank())
}

// Tries each schedule from `start`, with each way of sharing the debts among its rests. Which of
// two deadlines comes first may still be open, so there may be several orders to try too.
fn Moves.recover(edit self, tour: Tour, position: Position, start: Point, edit budget: Budget) {
  if not @could_be_best(position) { return }
  rules = tour.rules
  first = Repaying { position, from: start.plus(-aftermath.changeover) }
  for schedule in aftermath.schedules(
    rules, position.daily.parts_taken, position.weekly.parts_taken,
  ) {
    var waiting: List<(Size, Repaying)> = [(0, first)]
    while waiting.pop() is some((rests_begun, partial)) {
      if not @could_be_best(partial.position) { continue }
      if rests_begun == schedule.size and partial.position.debts.is_empty() {
        @found = [partial.position]
      }

      if rests_begun > 0 {
        for next in take @repay_most_urgent(partial, edit budget) {
          waiting.push((rests_begun, next))
        }
      }

      rest = schedule.get(rests_begun) else continue
      if @begin_later_rest(tour, partial, rest, edit budget) is some(next) {
        waiting.push((rests_begun + 1, next))
      }
    }
  }
}

// Returns none if the rest would be late.
fn Moves.begin_later_rest(
  edit self,
  tour: Tour,
  partial: Repaying,
  rest: aftermath.LaterRest,
  edit budget: Budget,
) -> Repaying? {
  budget.spend(steps_for_a_move)
  var position = copy partial.position
  start = partial.from.plus(aftermath.changeover)
  for kind in rest.kinds {
    cycle = position.cycle(kind)
    due = cycle.since.plus(tour.rules.rest(kind).unshortened_window(cycle.parts_taken))
    if not @check(position.network.order(start, due), :rule(:rest_in_time(kind))) { return none }
  }

  Repaying { position, from: start.plus(rest.counted) }
}

fn Moves.repay_most_urgent(edit self, partial: Repaying, edit budget: Budget) -> List<Repaying> {
  var found = List<Repaying>()
  for index, debt in partial.position.debts {
    if not is_most_urgent(partial.position, index) { continue }
    if partial.repay(index, edit budget) is some(next) {
      found.push(next)
    } else {
      @obstacles.push_unique(:rule(:repaid_in_time(debt.source)))
    }
  }

  found
}

fn is_most_urgent(position: Position, index: Size) -> Bool {
  due = position.debts[index].due
  for place, other in position.debts {
    if not can_precede(position, due, other.due, wins_tie: index <= place) { return false }
  }

  true
}
