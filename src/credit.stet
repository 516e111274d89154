// The search counts each rest as no more than the tour needs. This gives the driver credit for the
// other time off that the plan has: as whole rests, as longer shortened ones, and as repayments.
//
// It's done to every plan that a pass finds, before thrift.stet asks what the plan has cost. It
// takes no minute from a stay, which is left to spare_time.stet.
import ./amend { attempt, checked, count_as }
import ./debts { Debt }
import ./lengthening
import ./rules { Kind }
import ./timetable { Plan, Timetable, count_extended_days }
import ./tour { Tour }

// The plan has to be legal.
pub fn timetable_with_credit(tour: Tour, take plan: Plan) -> Timetable {
  claim result.is_legal(tour)

  give(tour, edit plan)
  checked(tour, plan)
}

// The plan has to be legal, and stays so.
pub fn give(tour: Tour, edit plan: Plan) {
  // A smaller debt may leave room to lengthen another rest. No change is undone, so the rounds end.
  loop {
    before = copy plan
    count_nights_and_lengthen(tour, edit plan)
    repay_and_count_weekly_rests(tour, edit plan)
    if plan == before or not plan.any(rest => rest.roles.shortens_any()) { break }
  }
}

fn count_nights_and_lengthen(tour: Tour, edit plan: Plan) {
  for at in 0..plan.size {
    count_in_full(tour, edit plan, at, :daily)
    lengthening.in_place(tour, edit plan, at)
  }
}

// At each stop the debts come first, since minutes that count as a weekly rest can't repay one.
fn repay_and_count_weekly_rests(tour: Tour, edit plan: Plan) {
  var owed = checked(tour, plan).driver.ledger.by_deadline()
  for at in 0..tour.last_stop() {
    if tour.stops[at].allows_repayment() { repay(tour, edit plan, at, edit owed) }
    count_in_full(tour, edit plan, at, :weekly)
  }
}

fn count_in_full(tour: Tour, edit plan: Plan, at: Size, kind: Kind) {
  minimum = tour.rules.rest(kind).minimum
  if plan[at].length < minimum or plan[at].roles.of(kind) is :full { return }
  before = copy plan
  is_legal = attempt(tour, edit plan, changed => count_as(tour, edit changed, at, kind, minimum))

  // One more night could divide a very long day into two that are both extended.
  if is_legal and count_extended_days(tour, plan) > count_extended_days(tour, before) {
    plan = before
  }
}

// Uses a rest's spare minutes for debts that would otherwise outlast the tour.
fn repay(tour: Tour, edit plan: Plan, at: Size, edit owed: List<Debt>) {
  var spare = plan[at].length - tour.rules.repayment_start(tour.rules.need(plan[at].roles))
  for debt in replace(edit owed, []) {
    is_repaid = debt.minutes <= spare
      and attempt(tour, edit plan, changed => changed[at].repays.push(debt.source))
    if is_repaid { spare -= debt.minutes } else { owed.push(debt) }
  }
}
