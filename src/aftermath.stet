// After the tour, the driver still has a daily and a weekly rest to take, and debts to repay. They
// compete for the same minutes, so a tour may only end where they can all be in time together.
import ./clock { Instant }
import ./debts { Debt }
import ./driver { Driver, Rule }
import ./rules { Kind, Rules }
import ./terms { can_rest_in_full, rule_for }

// Rests that touch are one, so it takes a minute of work to part two of them.
pub const changeover = 1

// A rest after the tour. It's the first to count as `kinds`, and repays after `counted` minutes.
pub data LaterRest { kinds: List<Kind>, counted: Int }

// Unshortened rests, one straight after another. Each counts as all that the one before it did and
// more, and the last as both kinds.
pub type Schedule = List<LaterRest>

pub fn schedules(
  rules: Rules,
  daily_parts_taken: Size,
  weekly_parts_taken: Size,
) -> List<Schedule> {
  daily = rules.daily_rest.unshortened_need(daily_parts_taken)
  weekly = rules.weekly_rest.unshortened_need(weekly_parts_taken)
  var found: List<Schedule> = [[later_rest(rules, [:daily, :weekly], max(daily, weekly))]]
  for (first, first_need, second, second_need) in [
    (Kind.daily, daily, Kind.weekly, weekly),
    (Kind.weekly, weekly, Kind.daily, daily),
  ] {
    again = rules.rest(first)
    if again.window(again.minimum) < changeover { continue }
    found.push([
      later_rest(rules, [first], first_need),
      later_rest(rules, [second], max(again.minimum, second_need)),
    ])
  }

  only_repays: Schedule = [later_rest(rules, [], 0)]
  found + found.map(schedule => only_repays + schedule)
}

fn later_rest(rules: Rules, take kinds: List<Kind>, need: rules.Minutes) -> LaterRest {
  LaterRest { kinds, counted: rules.repayment_start(need) }
}

// Returns a rule that's in the way, if no schedule that begins at `start` keeps them all.
pub fn obstacle(rules: Rules, driver: Driver, start: Instant) -> Rule? {
  claim if result is none {
    every kind: Kind {
      cycle = driver.cycle(kind)
      can_rest_in_full(rule_for(rules, kind), start - cycle.since, cycle.parts_taken)
    }
  }

  claim if result is none {
    wait = max(rules.repayment_after, rules.breaks.minimum)
    every debt in driver.ledger.owed { start + wait + debt.minutes <= debt.due }
  }

  // Each is first taken by itself, so as to name the one that's at fault.
  for kind in Kind.all {
    if start > driver.rest_due(rules, kind) { return :rest_in_time(kind) }
  }

  if driver.ledger.first_unpayable(start + rules.repayment_start(0)) is some(debt) {
    return :repaid_in_time(debt.source)
  }

  debts = driver.ledger.by_deadline()
  most_urgent = try debts.first()
  for schedule in schedules(rules, driver.daily.parts_taken, driver.weekly.parts_taken) {
    if is_in_time(rules, driver, schedule, start, debts) { return none }
  }

  :repaid_in_time(most_urgent.source)
}

// The debts are in the order of their deadlines. Repaying one delays all the later rests, so each
// rest repays only those that can't wait for the next.
fn is_in_time(
  rules: Rules,
  driver: Driver,
  schedule: [LaterRest],
  start: Instant,
  debts: [Debt],
) -> Bool {
  rest = schedule.first() else return debts.is_empty()
  if rest.kinds.any(kind => start > driver.rest_due(rules, kind)) { return false }

  from = start + rest.counted
  count = if schedule.get(1) is some(next) {
    count_to_last_late(debts, from + changeover + next.counted)
  } else {
    debts.size
  }

  end = from + debts[..count].sum(debt => Int(debt.minutes))
  count_to_last_late(debts[..count], from) == 0
    and is_in_time(rules, driver, schedule[1..], end + changeover, debts[count..])
}

// Repays the debts in turn, and returns how many there are up to the last that's late.
fn count_to_last_late(debts: [Debt], from: Instant) -> Size {
  var end = from, count = 0
  for index, debt in debts {
    end += debt.minutes
    if end > debt.due { count = index + 1 }
  }

  count
}
