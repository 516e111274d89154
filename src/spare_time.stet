// Moves the minutes that one stay can spare to a shortened rest or a hotel. Unlike credit.stet,
// this takes time from stays, and it's only done once, to the plan that has been chosen.
import ./amend { attempt, checked }
import ./credit
import ./lengthening
import ./rules { Kind }
import ./timetable { Plan, Row, Timetable, plan_of }
import ./tour { Tour }

// Goes on until no shortened rest or hotel can take any more.
pub fn shared_out(tour: Tour, found: Timetable) -> Timetable {
  claim result.is_legal(tour)

  var plan = plan_of(found, tour)
  loop {
    before = copy plan
    for at in 0..plan.size {
      for kind in Kind.all { lengthening.from_other_stays(tour, edit plan, at, kind) }
    }

    leave_hotels_later(tour, edit plan)
    if plan == before { return checked(tour, plan) }

    // A stay that has grown may now count as more, or have time to repay a debt.
    credit.give(tour, edit plan)
  }
}

// The search puts each leg in a week before it shares out spare time, so it may leave the coach
// standing where there's no bed. That time goes to the night before, or else to the first stop.
fn leave_hotels_later(tour: Tour, edit plan: Plan) {
  for row in checked(tour, plan).rows {
    var left = idle_without_bed(tour, row)
    if left <= 0 { continue }
    hotel = plan[..row.stop].find_last_where(rest => tour.rules.is_overnight(rest.roles)) else 0
    if tour.stops[hotel..row.stop].any(stop => stop.depart is not none) { continue }

    var step = left
    while step > 0 {
      is_legal = attempt(tour, edit plan, changed => {
        changed[hotel].length += step
        if row.activity is :rest(_) { changed[row.stop].length -= step }
      })

      if is_legal { left -= step }
      step = min(if is_legal { step } else { step / 2 }, left)
    }
  }
}

// Returns the minutes of a wait on duty, or those beyond a whole break at a stop for breaks.
fn idle_without_bed(tour: Tour, row: Row) -> Int {
  length = row.end - row.start
  match row.activity {
    :wait => length
    :rest(_) if tour.stops[row.stop].allows is :only_break => length - tour.rules.breaks.minimum
    else => 0
  }
}
