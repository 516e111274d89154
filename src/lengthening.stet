// Makes shortened rests longer, so that their debts are smaller.
import ./amend { attempt, count_as }
import ./rules { Kind }
import ./timetable { Plan }
import ./tour { Tour }

// Lengthens the shortened rests at a stop at no cost to another stay: first with the minutes that
// they don't count yet, and then by leaving later.
pub fn in_place(tour: Tour, edit plan: Plan, at: Size) {
  for supply in [Supply.itself, :delay] {
    for kind in Kind.all { _ = lengthen(tour, edit plan, at, kind, supply) }
  }
}

// Lengthens a shortened rest at the cost of other stays, those with the most to spare first. No
// minute can cross a fixed departure.
pub fn from_other_stays(tour: Tour, edit plan: Plan, at: Size, kind: Kind) {
  if plan[at].roles.of(kind) is not :shortened(_) { return }
  first = (tour.stops[..at].find_last_where(stop => stop.depart is not none) else -1) + 1
  var lenders = List<(Size, Int)>()
  for other in first..plan.size {
    spare = plan[other].length - tour.rules.need(plan[other].roles)
    if other != at and spare > 0 { lenders.push((other, spare)) }
    if tour.stops[other].depart is not none { break }
  }

  for (other, spare) in lenders.sorted_by(lender => -lender.1) {
    // Most are breaks that can't give a minute, which is quick to find out.
    if lengthen(tour, edit plan, at, kind, :stay(other), most: 1) {
      _ = lengthen(tour, edit plan, at, kind, :stay(other), most: spare - 1)
    }
  }
}

// Where a shortened rest gets more minutes: from those that it has to spare, by making all that
// follows later, or from the stay at another stop.
type Supply = itself | delay | stay(Size)

// Counts as much of a shortened rest as possible, so that its debt is the least. It gains at most
// `most` minutes, and this says whether it gained any.
fn lengthen(
  tour: Tour,
  edit plan: Plan,
  at: Size,
  kind: Kind,
  supply: Supply,
  most: Int? = none,
) -> Bool {
  :shortened(counted) = plan[at].roles.of(kind) else return false
  minimum = tour.rules.rest(kind).minimum
  var legal = Int(counted), too_long = min(minimum, counted + (most else minimum)) + 1
  while legal + 1 < too_long {
    middle = (legal + too_long) / 2
    is_legal = attempt(tour, edit plan, changed => {
      count_as(tour, edit changed, at, kind, middle)
      if supply is not :itself { changed[at].length += middle - legal }
      if supply is :stay(other) { changed[other].length -= middle - legal }
    })

    if is_legal { legal = middle } else { too_long = middle }
  }

  legal > counted
}
