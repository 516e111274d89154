import ./model
import ./outcomes { planned_worlds }
import ./worlds

// Returns the stop where the coach last spent a night, or else the one that it set off from.
fn hotel_before(world: worlds.World, rests: Plan, at: Size) -> Size {
  rests[..at].find_last_where(rest => model.is_overnight(world, rest)) else 0
}

test "the coach stands no longer at a stop with no bed, if it could have stayed at the hotel" {
  set_time_limit(300s)
  var long_breaks = 0, waits = 0
  for (seed, world, rests) in planned_worlds() {
    for span in (model.travel(world, rests) else panic("the plan is legal")).spans {
      is_break = span.doing is :rest and world.tour.stops[span.stop].allows is :only_break
      if not is_break and span.doing is not :wait { continue }
      extra = span.end - span.start - if is_break { world.tour.rules.breaks.minimum } else { 0 }
      for minutes in 1..=extra {
        var better = copy rests
        better[hotel_before(world, rests, span.stop)].length += minutes
        if is_break { better[span.stop].length -= minutes }
        if is_break { long_breaks += 1 } else { waits += 1 }
        is_shorter = model.is_legal(world, better) and (is_break or waits_less(world, better, span))
        expect (seed, span.stop, minutes, is_shorter) == (seed, span.stop, minutes, false)
      }
    }
  }

  expect long_breaks > 500 and waits > 150
}

// An earlier wait for a fixed departure may be the one that gets shorter.
fn waits_less(world: worlds.World, rests: Plan, wait: model.Span) -> Bool {
  not (model.travel(world, rests) else panic("the plan is legal")).spans.has(wait)
}
