// The choices of how far to shorten a rest. A debt ties the lengths of two rests together, which a
// network can't express, so the lengths are tried in bands.
part of moves

// Either way, a rest in a band has to last as long as the band's shortest. A strict search charges
// it that length's debt, and a lenient one only the debt of the band's longest. Bands of one minute
// make both exact.
fn Moves.shortened_choices(
  edit self,
  tour: Tour,
  position: Position,
  kind: Kind,
  time_available: Int,
) -> List<Choice> {
  rule = tour.rules.rest(kind)
  shorten = rule.shorten else return []
  var longest = min(time_available, rule.minimum - 1)
  if rule.finish_within is some(finish) and not @is_excused(tour, kind) {
    longest = min(longest, finish + position.network.most(position.cycle(kind).since, position.now))
  }

  if longest < shorten.to { return [] }
  is_strict = @settings.mode is :strict
  if @settings.bands == 0 {
    @omitted.lengths = true
    return if is_strict { [] } else { [Choice { role: :shortened(shorten.to) }] }
  }

  var choices = List<Choice>()
  band = (rule.minimum - shorten.to).ceil_div(@settings.bands)
  for low in Int(shorten.to)..=longest by band {
    high = min(low + band - 1, longest)
    if high > low { @omitted.lengths = true }
    choices.push(Choice {
      role: :shortened(low),
      owed: rule.minimum - if is_strict { low } else { high },
    })

    // Between two fixed times, the right choice is usually to rest for all the time there is.
    if is_strict and high == longest and high > low {
      choices.push(Choice { role: :shortened(high), owed: rule.minimum - high })
    }
  }

  choices
}

fn Moves.incur(self, tour: Tour, edit position: Position, kind: Kind, minutes: Int) {
  shorten = tour.rules.rest(kind).shorten else panic("the rest may be shortened")
  due = match shorten.repay_by {
    :minutes_after(allowed) => @rest_end().plus(allowed)
    :weeks_after(count) => {
      week = position.week else return  // A search that doesn't count weeks is a lenient one.
      fixed(tour.rules.weeks.end(week.number + count))
    }
  }

  position.debts.push(Owed { source: :shortened(:stop(@context.at), kind), minutes, due })
  if @settings.mode is :strict { position.shortened += minutes }
}
