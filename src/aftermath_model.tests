// Tries every way of resting after a tour that NOTES.md allows, with every set of debts in every
// rest. It calls none of the program's code, so keep it that way.
import ./debts { Debt }
import ./driver { Cycle }
import ./history_model { is_in_window, rule_for }
import ./rules { Kind, Rules }

// The next rest can begin at `now`. `previous` is what the one before it counted as.
pub data Ahead { now: Int, cycles: List<Cycle>, owed: List<Debt>, previous: List<Kind>? = none }

// Says whether the driver can take a daily and a weekly rest and repay everything, all in time.
pub fn can_recover(rules: Rules, ahead: Ahead) -> Bool {
  choices: List<List<Kind>> = [[:daily, :weekly], [:daily], [:weekly], []]
  for kinds in choices {
    if ahead.previous is some(previous)
        and (kinds == previous or previous.any(kind => not kinds.has(kind))) {
      continue
    }

    counted = minutes_counted(rules, ahead, kinds) else continue
    for set in 0..1 << ahead.owed.size {
      next = after_rest(ahead, kinds, counted, set) else continue
      if (kinds.size == 2 and next.owed.is_empty()) or can_recover(rules, next) { return true }
    }
  }

  false
}

// Returns how many of a rest's minutes can't repay, or none if it's too late to be of these kinds.
fn minutes_counted(rules: Rules, ahead: Ahead, kinds: [Kind]) -> Int? {
  var counted = Int(max(rules.breaks.minimum, rules.repayment_after))
  for kind in kinds {
    rule = rule_for(rules, kind)
    cycle = ahead.cycles[Int(kind)]
    var need = Int(rule.minimum)
    if cycle.parts_taken == rule.split.size - 1 { need = min(need, rule.split[cycle.parts_taken]) }
    if not is_in_window(rule, ahead.now - cycle.since, need) { return none }
    counted = max(counted, need)
  }

  counted
}

// The bits of `set` say which debts the rest repays. Returns none if one would be late.
fn after_rest(ahead: Ahead, kinds: [Kind], counted: Int, set: Int) -> Ahead? {
  var repaid = List<Debt>(), owed = List<Debt>()
  for index, debt in ahead.owed {
    if (set >> index) % 2 == 1 { repaid.push(debt) } else { owed.push(debt) }
  }

  for debt in repaid {
    due_by_then = repaid.filter(other => other.due <= debt.due).sum(other => Int(other.minutes))
    if ahead.now + counted + due_by_then > debt.due { return none }
  }

  end = ahead.now + counted + repaid.sum(debt => Int(debt.minutes))
  var cycles = copy ahead.cycles
  for kind in kinds { cycles[Int(kind)] = Cycle { since: end } }

  // Rests that touch are one, so a minute of work comes between.
  Ahead { now: end + 1, cycles, owed, previous: copy kinds }
}
