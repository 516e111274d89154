// Gives the driver credit for time off that a plan didn't need to count, and moves the minutes that
// the tour can spare to shortened rests and hotels. A change is only kept if the plan stays legal.
import ./amend { attempt, checked, count_as }
import ./debts { Debt }
import ./lengthening
import ./rules { Kind }
import ./timetable { Plan, Row, Timetable, count_extended_days, plan_of }
import ./tour { Tour }

// The plan has to be legal.
pub fn improved(tour: Tour, take plan: Plan) -> Timetable {
  claim result.is_legal(tour)

  give_credit(tour, edit plan)
  checked(tour, plan)
}

// Moves spare time from one stay to another, until no shortened rest or hotel can take any more.
pub fn with_time_shared(tour: Tour, found: Timetable) -> Timetable {
  claim result.is_legal(tour)

  var plan = plan_of(found, tour)
  loop {
    before = copy plan
    for at in 0..plan.size {
      for kind in Kind.all { lengthening.from_other_stays(tour, edit plan, at, kind) }
    }

    leave_hotels_later(tour, edit plan)
    if plan == before { return checked(tour, plan) }
    give_credit(tour, edit plan)
  }
}

// A smaller debt may leave room to lengthen another rest. No change is undone, so the rounds end.
fn give_credit(tour: Tour, edit plan: Plan) {
  loop {
    before = copy plan
    improve_each_rest(tour, edit plan)
    if plan == before or not plan.any(rest => rest.roles.shortens_any()) { break }
  }
}

fn improve_each_rest(tour: Tour, edit plan: Plan) {
  for at in 0..plan.size {
    count_in_full(tour, edit plan, at, :daily)
    lengthening.in_place(tour, edit plan, at)
  }

  var owed = checked(tour, plan).driver.ledger.by_deadline()
  for at in 0..tour.last_stop() {
    if tour.stops[at].allows_repayment() { repay(tour, edit plan, at, edit owed) }
    count_in_full(tour, edit plan, at, :weekly)
  }
}

fn count_in_full(tour: Tour, edit plan: Plan, at: Size, kind: Kind) {
  minimum = tour.rules.rest(kind).minimum
  if plan[at].length < minimum or plan[at].roles.of(kind) is :full { return }
  before = copy plan
  is_legal = attempt(tour, edit plan, changed => count_as(tour, edit changed, at, kind, minimum))

  // One more night could cut a very long day into two that are both extended.
  if is_legal and count_extended_days(tour, plan) > count_extended_days(tour, before) {
    plan = before
  }
}

// Uses a rest's spare minutes for debts that would otherwise outlast the tour.
fn repay(tour: Tour, edit plan: Plan, at: Size, edit owed: List<Debt>) {
  var spare = plan[at].length - tour.rules.repayment_start(tour.rules.need(plan[at].roles))
  for debt in replace(edit owed, []) {
    is_repaid = debt.minutes <= spare
      and attempt(tour, edit plan, changed => changed[at].repays.push(debt.source))
    if is_repaid { spare -= debt.minutes } else { owed.push(debt) }
  }
}

// The search puts each leg in a week before it shares out spare time, so it may leave the coach
// standing where there's no bed. That time goes to the night before, or else to the first stop.
fn leave_hotels_later(tour: Tour, edit plan: Plan) {
  for row in checked(tour, plan).rows {
    var left = idle_without_bed(tour, row)
    if left <= 0 { continue }
    hotel = plan[..row.stop].find_last_where(rest => tour.rules.is_overnight(rest.roles)) else 0
    if tour.stops[hotel..row.stop].any(stop => stop.depart is not none) { continue }

    var step = left
    while step > 0 {
      is_legal = attempt(tour, edit plan, changed => {
        changed[hotel].length += step
        if row.activity is :rest(_) { changed[row.stop].length -= step }
      })

      if is_legal { left -= step }
      step = min(if is_legal { step } else { step / 2 }, left)
    }
  }
}

// Returns the minutes of a wait on duty, or those beyond a whole break at a stop for breaks.
fn idle_without_bed(tour: Tour, row: Row) -> Int {
  length = row.end - row.start
  match row.activity {
    :wait => length
    :rest(_) if tour.stops[row.stop].allows is :only_break => length - tour.rules.breaks.minimum
    else => 0
  }
}
