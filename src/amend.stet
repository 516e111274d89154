// Changes to a plan that's already legal. Each is tried on a copy, and only kept if the copy passes
// the check, so the code that proposes them needn't know the rules.
import ./rules { Kind, Length }
import ./timetable { Plan, Timetable }
import ./tour { Tour }

// The plan has to be legal.
pub fn checked(tour: Tour, plan: Plan) -> Timetable {
  claim result.is_legal(tour)

  timetable.follow(tour, plan) catch fault { panic("a legal plan became illegal: {fault}") }
}

// Makes the change if the plan is still legal with it, and says whether it did.
pub fn attempt(tour: Tour, edit plan: Plan, change: fn(edit Plan)) -> Bool {
  var changed = copy plan
  change(edit changed)
  _ = timetable.follow(tour, changed) catch _ { return false }
  plan = changed
  true
}

// Counts this many minutes of a rest toward one kind. The result may be illegal, so call this
// inside `attempt`. A rest that's no longer shortened leaves nothing to repay.
pub fn count_as(tour: Tour, edit plan: Plan, at: Size, kind: Kind, minutes: Length) {
  if minutes < tour.rules.rest(kind).minimum {
    plan[at].roles.of(kind) = :shortened(minutes)
    return
  }

  plan[at].roles.of(kind) = :full
  for edit rest in plan {
    rest.repays.retain(source => source != :shortened(:stop(at), kind))
  }
}
