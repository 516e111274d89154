import ./model
import ./outcomes { owed_after, planned_worlds, timetable_if_any }
import ./planner
import ./samples { leg, plenty, tour_of, utc, with_night }
import ./timetable { plan_of }
import ./tour { Stop }
import ./worlds

test "a rest is only shortened if it must be, and by as little as possible" {
  expect owed_after(tour_of([leg(270), leg(270), leg(270)])) == []
  expect owed_after(with_night(660)) == []
  expect owed_after(with_night(613)) == [47]
  expect owed_after(with_night(540)) == [120]
  expect planner.plan(with_night(539), plenty) is :impossible(_)
}

test "a night isn't shortened just to arrive earlier than the tour has to" {
  start = utc("2027-03-01 06:00")
  last = Stop { ..leg(270), arrive_by: start + 4 * 270 + 2 * 45 + 630 }
  stops: List<Stop> = [leg(270, :only_break), leg(270, :daily), leg(270, :only_break), last]
  expect owed_after(tour_of(stops, start)) == [30]
}

// The rest counts for a minute more toward this kind, and lasts `more` minutes longer.
fn with_minute_more(tour: Tour, take rests: Plan, at: Size, kind: Kind, more: Int) -> Plan? {
  :shortened(counted) = rests[at].roles.of(kind) else return none
  rests[at].length += more
  if counted + 1 < tour.rules.rest(kind).minimum {
    rests[at].roles.of(kind) = :shortened(counted + 1)
  } else {
    rests[at].roles.of(kind) = :full
    for edit rest in rests {
      rest.repays.retain(source => source != :shortened(:stop(at), kind))
    }
  }

  rests
}

test "no shortened rest could be a minute longer, with the rest of the plan as it is" {
  set_time_limit(120s)
  var shortened = 0
  for (unit, count) in [(1, 3000), (20, 1000)] {
    for seed in 0..count {
      world = worlds.world(seed, unit, worlds.Variety.all[seed % 2])
      found = timetable_if_any(world.tour) else continue
      rests = plan_of(found, world.tour)
      for at in 0..rests.size {
        for (kind, more) in [(Kind.daily, 0), (:daily, 1), (:weekly, 0), (:weekly, 1)] {
          better = with_minute_more(world.tour, rests, at, kind, more) else continue
          shortened += 1
          expect (seed, at, model.is_legal(world, better)) == (seed, at, false)
        }
      }
    }
  }

  expect shortened > 500
}

test "no shortened rest could be a minute longer by taking it from another stay" {
  set_time_limit(300s)
  var tried = 0
  for (seed, world, rests) in planned_worlds() {
    for at in 0..rests.size {
      for kind in Kind.all {
        longer = with_minute_more(world.tour, rests, at, kind, 1) else continue
        for other in 0..rests.size {
          var better = copy longer
          better[other].length -= 1
          tried += 1
          expect (seed, at, other, model.is_legal(world, better)) == (seed, at, other, false)
        }
      }
    }
  }

  expect tried > 1000
}
