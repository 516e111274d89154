// Gives the driver credit for time off that a plan didn't need to count, and moves the minutes that
// the tour can spare to shortened rests and hotels. A change is only kept if the plan stays legal.
import ./debts { Debt }
import ./rules { Kind, Length }
import ./timetable { Plan, Row, Timetable, plan_of }
import ./tour { Tour }

// The plan has to be legal.
pub fn improved(tour: Tour, take plan: Plan) -> Timetable {
  claim result.is_legal(tour)

  give_credit(tour, edit plan)
  checked(tour, plan)
}

// Moves spare time from one stay to another, until no shortened rest or hotel can take any more.
pub fn with_time_shared(tour: Tour, found: Timetable) -> Timetable {
  claim result.is_legal(tour)

  var plan = plan_of(found, tour)
  loop {
    before = copy plan
    for at in 0..plan.size {
      for kind in Kind.all { borrow(tour, edit plan, at, kind) }
    }

    leave_hotels_later(tour, edit plan)
    if plan == before { return checked(tour, plan) }
    give_credit(tour, edit plan)
  }
}

// A smaller debt may leave room to lengthen another rest. No change is undone, so the rounds end.
fn give_credit(tour: Tour, edit plan: Plan) {
  loop {
    before = copy plan
    improve_each_rest(tour, edit plan)
    if plan == before or not plan.any(rest => rest.roles.shortens_any()) { break }
  }
}

fn improve_each_rest(tour: Tour, edit plan: Plan) {
  for at in 0..plan.size {
    count_in_full(tour, edit plan, at, :daily)
    for supply in [Supply.itself, :delay] {
      for kind in Kind.all { _ = lengthen(tour, edit plan, at, kind, supply) }
    }
  }

  var owed = checked(tour, plan).driver.ledger.by_deadline()
  for at in 0..tour.last_stop() {
    if tour.stops[at].allows_repayment() { repay(tour, edit plan, at, edit owed) }
    count_in_full(tour, edit plan, at, :weekly)
  }
}

fn checked(tour: Tour, plan: Plan) -> Timetable {
  timetable.follow(tour, plan) catch fault { panic("a legal plan became illegal: {fault}") }
}

// Makes the change if the plan is still legal with it, and says whether it did.
fn attempt(tour: Tour, edit plan: Plan, change: fn(edit Plan)) -> Bool {
  var changed = copy plan
  change(edit changed)
  _ = timetable.follow(tour, changed) catch _ { return false }
  plan = changed
  true
}

// A rest that's no longer shortened leaves nothing to repay.
fn count_as(tour: Tour, edit plan: Plan, at: Size, kind: Kind, minutes: Length) {
  if minutes < tour.rules.rest(kind).minimum {
    plan[at].roles.of(kind) = :shortened(minutes)
    return
  }

  plan[at].roles.of(kind) = :full
  for edit rest in plan {
    rest.repays.retain(source => source != :shortened(:stop(at), kind))
  }
}

fn count_in_full(tour: Tour, edit plan: Plan, at: Size, kind: Kind) {
  minimum = tour.rules.rest(kind).minimum
  if plan[at].length < minimum or plan[at].roles.of(kind) is :full { return }
  before = copy plan
  is_legal = attempt(tour, edit plan, changed => count_as(tour, edit changed, at, kind, minimum))

  // One more night could cut a very long day into two that are both extended.
  if is_legal and extended_days(tour, plan) > extended_days(tour, before) { plan = before }
}

// Returns how many times the plan passes the daily limit.
pub fn extended_days(tour: Tour, plan: Plan) -> Int {
  var driven = tour.opening.driver.totals.daily, count = 0
  for at, stop in tour.stops {
    if driven <= tour.rules.driving.daily < driven + stop.drive { count += 1 }
    driven += stop.drive
    if plan[at].roles.daily.completes(tour.rules.daily_rest.split) { driven = 0 }
  }

  count
}

// Where a shortened rest gets more minutes: from those that it has to spare, by making all that
// follows later, or from the stay at another stop.
type Supply = itself | delay | stay(Size)

// Counts as much of a shortened rest as possible, so that its debt is the least. It gains at most
// `most` minutes, and this says whether it gained any.
fn lengthen(
  tour: Tour,
  edit plan: Plan,
  at: Size,
  kind: Kind,
  supply: Supply,
  most: Int? = none,
) -> Bool {
  :shortened(counted) = plan[at].roles.of(kind) else return false
  minimum = tour.rules.rest(kind).minimum
  var legal = Int(counted), too_long = min(minimum, counted + (most else minimum)) + 1
  while legal + 1 < too_long {
    middle = (legal + too_long) / 2
    is_legal = attempt(tour, edit plan, changed => {
      count_as(tour, edit changed, at, kind, middle)
      if supply is not :itself { changed[at].length += middle - legal }
      if supply is :stay(other) { changed[other].length -= middle - legal }
    })

    if is_legal { legal = middle } else { too_long = middle }
  }

  legal > counted
}

// Lengthens a shortened rest at the cost of other stays, those with the most to spare first. No
// minute can cross a fixed departure.
fn borrow(tour: Tour, edit plan: Plan, at: Size, kind: Kind) {
  if plan[at].roles.of(kind) is not :shortened(_) { return }
  first = (tour.stops[..at].find_last_where(stop => stop.depart is not none) else -1) + 1
  var lenders = List<(Size, Int)>()
  for other in first..plan.size {
    spare = plan[other].length - tour.rules.need(plan[other].roles)
    if other != at and spare > 0 { lenders.push((other, spare)) }
    if tour.stops[other].depart is not none { break }
  }

  for (other, spare) in lenders.sorted_by(lender => -lender.1) {
    // Most are breaks that can't give a minute, which is quick to find out.
    if lengthen(tour, edit plan, at, kind, :stay(other), most: 1) {
      _ = lengthen(tour, edit plan, at, kind, :stay(other), most: spare - 1)
    }
  }
}

// Uses a rest's spare minutes for debts that would otherwise outlast the tour.
fn repay(tour: Tour, edit plan: Plan, at: Size, edit owed: List<Debt>) {
  var spare = plan[at].length - tour.rules.repayment_start(tour.rules.need(plan[at].roles))
  for debt in replace(edit owed, []) {
    is_repaid = debt.minutes <= spare
      and attempt(tour, edit plan, changed => changed[at].repays.push(debt.source))
    if is_repaid { spare -= debt.minutes } else { owed.push(debt) }
  }
}

// The search puts each leg in a week before it shares out spare time, so it may leave the coach
// standing where there's no bed. That time goes to the night before, or else to the first stop.
fn leave_hotels_later(tour: Tour, edit plan: Plan) {
  for row in checked(tour, plan).rows {
    var left = idle_without_bed(tour, row)
    if left <= 0 { continue }
    hotel = plan[..row.stop].find_last_where(rest => tour.rules.is_overnight(rest.roles)) else 0
    if tour.stops[hotel..row.stop].any(stop => stop.depart is not none) { continue }

    var step = left
    while step > 0 {
      is_legal = attempt(tour, edit plan, changed => {
        changed[hotel].length += step
        if row.activity is :rest(_) { changed[row.stop].length -= step }
      })

      if is_legal { left -= step }
      step = min(if is_legal { step } else { step / 2 }, left)
    }
  }
}

// Returns the minutes of a wait on duty, or those beyond a whole break at a stop for breaks.
fn idle_without_bed(tour: Tour, row: Row) -> Int {
  length = row.end - row.start
  match row.activity {
    :wait => length
    :rest(_) if tour.stops[row.stop].allows is :only_break => length - tour.rules.breaks.minimum
    else => 0
  }
}
