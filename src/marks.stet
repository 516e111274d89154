// Decides what a rest in the history counts as, from its length and its mark, and refuses the marks
// that are wrong.
import json { Json }
import ./driver { Driver }
import ./rules { Kind, Role, Roles, Rules }

// A period's `counts_as`. A rest with no mark is judged by its length.
pub type Mark = only_break | reduced | daily | weekly

pub Mark is Json { only_break as "break" }

// Why a mark is wrong.
pub type Mismatch =
  | no_reducing          // it's `reduced`, and the rules have no `reduce`
  | reduced_before_work  // it's `reduced`, and the rest comes before any work
  | short_before_work    // the rest is less than that kind's minimum, and comes before any work
  | too_short            // the rest is too short to count as that in any way
  | none_left            // it's `reduced`, and the allowance has been used up

pub data WrongMark { period: Size, mismatch: Mismatch }

// Periods of rest that touch, which are one rest. `marks` has an entry for each of them.
pub data PastRest { first_period: Size, marks: List<Mark?>, length: Int }

pub fn PastRest.last_period(self) -> Size { @first_period + @marks.size - 1 }

// The last mark is the one that applies.
fn PastRest.mark(self) -> Mark? { @marks.filter_map(mark => mark).last() }

fn PastRest.first_marked_reduced(self) -> Size? {
  @first_period + try @marks.find_where(mark => mark is some(:reduced))
}

fn PastRest.wrong(self, mismatch: Mismatch) -> WrongMark {
  WrongMark { period: @last_period(), mismatch }
}

// Refuses a mark that means nothing under these rules. Check every rest before judging any, since
// this mistake is named ahead of the others, wherever it is.
pub fn PastRest.check_rules(self, rules: Rules) {
  if rules.daily_rest.reduce is none and @first_marked_reduced() is some(period) {
    fail WrongMark { period, mismatch: :no_reducing }
  }
}

// Returns what the rest counts as, for a driver who's at its start. Returns none if it ends the
// history, since it then runs on into the tour, and the plan decides.
pub fn PastRest.judge(self, rules: Rules, driver: Driver, ends_history: Bool) -> Roles? {
  if not driver.has_worked { @check_before_work(rules) }
  if ends_history { return none }
  if not driver.has_worked { return Roles {} }

  match @mark() {
    none => Roles {
      daily: @by_length(rules, driver, :daily),
      weekly: @by_length(rules, driver, :weekly),
    }
    some(:only_break) => Roles {}
    some(:reduced) => Roles { daily: @as_reduced(rules, driver) }
    some(:daily) => Roles { daily: @as_marked(rules, driver, :daily) }
    some(:weekly) => Roles {
      daily: @by_length(rules, driver, :daily),
      weekly: @as_marked(rules, driver, :weekly),
    }
  }
}

// The driver starts fully rested, so time off before any work mustn't be marked as less than that.
fn PastRest.check_before_work(self, rules: Rules) {
  if @first_marked_reduced() is some(period) {
    fail WrongMark { period, mismatch: :reduced_before_work }
  }

  least = match @mark() {
    some(:daily) => rules.daily_rest.minimum
    some(:weekly) => rules.weekly_rest.minimum
    some(:only_break | :reduced) | none => return
  }

  if @length < least { fail @wrong(:short_before_work) }
}

fn PastRest.by_length(self, rules: Rules, driver: Driver, kind: Kind) -> Role {
  role_toward(rules, driver, kind, @length, is_marked: false)
}

fn PastRest.as_marked(self, rules: Rules, driver: Driver, kind: Kind) -> Role {
  role = role_toward(rules, driver, kind, @length, is_marked: true)
  if role is :nothing { fail @wrong(:too_short) }
  role
}

fn PastRest.as_reduced(self, rules: Rules, driver: Driver) -> Role {
  if @length < rules.daily_rest.need(:reduced) { fail @wrong(:too_short) }
  if not rules.daily_rest.can_reduce(driver.reduced_rests) { fail @wrong(:none_left) }
  :reduced
}

// A rest that's too short or too late is taken as reduced if it can be. Failing that, it's taken as
// shortened if it's marked as this kind, or if it's long enough but runs past its window.
fn role_toward(rules: Rules, driver: Driver, kind: Kind, length: Int, is_marked: Bool) -> Role {
  rule = rules.rest(kind)
  cycle = driver.cycle(kind)
  elapsed = driver.now - cycle.since
  best = rule.unshortened_roles(cycle.parts_taken).last_where(role => rule.need(role) <= length)
    else Role.nothing
  is_complete = best.completes(rule.split)
  if is_complete and elapsed <= rule.window(rule.need(best)) { return best }
  if rule.can_reduce(driver.reduced_rests) {
    need = rule.need(:reduced)
    if need <= length and elapsed <= rule.window(need) { return :reduced }
  }

  shorten = rule.shorten else return best

  longest = min(length, rule.minimum - 1)
  in_window = if rule.finish_within is some(finish) {
    min(longest, finish - elapsed)
  } else {
    longest
  }

  is_in_time = in_window >= shorten.to and elapsed <= rule.window(in_window)
  if is_in_time and (is_complete or is_marked) { return :shortened(in_window) }
  if is_marked and not is_complete and longest >= shorten.to { return :shortened(longest) }
  best
}
