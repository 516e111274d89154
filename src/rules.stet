// The rules that the planner supplies. Every length is in elapsed minutes.
import json { Json }
import ./clock { Instant }
import ./weeks { Weeks }

// The upper bound, about 1,900 years, only keeps sums from overflowing.
pub type Minutes = Int where 0 <= it <= 1_000_000_000
pub type Length = Int where 1 <= it <= 1_000_000_000

// The least length of each part of a split rest, in order. It's empty if there's no splitting.
pub type Parts = List<Length> where it.size != 1, "needs at least two parts"

pub type Count = Int where it >= 0

// A limit may be moved `to` another length, this many `times`, and nothing is owed for it.
pub data Allowance { to: Length, times: Count }

pub data DrivingLimits {
  continuous: Minutes,
  daily: Minutes,
  weekly: Minutes,
  two_weeks: Minutes,
  extend: Allowance? = none,  // for daily driving, in each week
} where (extend?.to else daily + 1) > daily, "extend.to must be more than daily"

// Says whether a week that has had this many extended days may have another.
pub fn DrivingLimits.can_extend(self, taken: Int) -> Bool {
  @extend is some(extend) and taken < extend.times
}

pub fn DrivingLimits.for_day(self, is_extended: Bool) -> Minutes {
  if is_extended and @extend is some(extend) { extend.to } else { @daily }
}

pub data BreakRule { minimum: Length, split: Parts = [] }

pub type Deadline =
  | minutes_after(Minutes)  // counted from the end of the shortened rest
  | weeks_after(Minutes)    // the end of a week, counted from the one in which that rest began

pub data Shortening { to: Length, repay_by: Deadline }

// Both windows are counted from the end of the previous rest of this kind.
pub data RestRule {
  minimum: Length,
  start_within: Minutes? = none,
  finish_within: Minutes? = none,
  split: Parts = [],
  shorten: Shortening? = none,
  reduce: Allowance? = none,  // for daily rests, between two weekly ones
}
  where start_within is not none or finish_within is not none,
    "needs start_within or finish_within",
    (finish_within else minimum) >= minimum, "finish_within is less than the minimum",
    (shorten?.to else 0) < minimum, "shorten.to must be less than the minimum",
    (reduce?.to else 0) < minimum, "reduce.to must be less than the minimum"

pub data Rules {
  driving: DrivingLimits,
  weeks: Weeks,
  breaks: BreakRule,
  daily_rest: RestRule,
  weekly_rest: RestRule,
  repayment_after: Minutes = 0,  // how long a rest lasts before it can begin to repay a debt
} where weekly_rest.reduce is none

pub DrivingLimits is Json
pub BreakRule is Json
pub RestRule is Json

pub type Kind = daily | weekly

// The longest kind of time off that a place allows.
pub type Level = no_rest | only_break | daily | weekly

pub Level is Json {
  no_rest as "none"
  only_break as "break"
}

pub fn Kind.level(self) -> Level {
  if self is :daily { :daily } else { :weekly }
}

pub fn Level.covers(self, kind: Kind) -> Bool { Int(self) >= Int(kind.level()) }

pub fn Rules.rest(self, kind: Kind) -> read RestRule {
  match kind {
    :daily => @daily_rest
    :weekly => @weekly_rest
  }
}

// What time off counts as, toward one kind of rest. Parts are numbered from 0.
pub type Role = nothing | part(Size) | full | reduced | shortened(Length)

// Returns the role of the next part, after `parts_taken` of them.
fn next_part(split: Parts, parts_taken: Size) -> Role? {
  if parts_taken < split.size { :part(parts_taken) } else { none }
}

// A break's role follows from its length alone, as on a tachograph.
pub fn BreakRule.role(self, parts_taken: Size, length: Int) -> Role {
  if length >= @minimum { return :full }
  if @split.get(parts_taken) is some(least) and length >= least { return :part(parts_taken) }
  :nothing
}

// Says whether a rest in this role is over, so that the counts start again.
pub fn Role.completes(self, split: Parts) -> Bool {
  match self {
    :nothing => false
    :part(index) => index + 1 == split.size
    :full | :reduced | :shortened(_) => true
  }
}

pub fn Role.parts_after(self, split: Parts, parts_taken: Size) -> Size {
  if @completes(split) { 0 } else if self is :part(_) { parts_taken + 1 } else { parts_taken }
}

// How many parts can have been taken of a rest that isn't over.
pub fn RestRule.most_parts(self) -> Size { max(@split.size - 1, 0) }

// Says whether another rest may be reduced, after this many since the last weekly rest.
pub fn RestRule.can_reduce(self, reduced_rests: Int) -> Bool {
  @reduce is some(reduce) and reduced_rests < reduce.times
}

pub fn RestRule.allows(self, role: Role, parts_taken: Size, reduced_rests: Int) -> Bool {
  match role {
    :nothing | :full => true
    :reduced => @can_reduce(reduced_rests)
    :part(_) => role == next_part(@split, parts_taken)
    :shortened(length) => @shorten is some(shorten) and shorten.to <= length < @minimum
  }
}

// Returns the roles that leave no debt and use no allowance, from the least useful to the most. A
// last part does all that a full rest does, so only the shorter of the two is listed.
pub fn RestRule.unshortened_roles(self, parts_taken: Size) -> List<Role> {
  part = next_part(@split, parts_taken) else return [:nothing, :full]
  if not part.completes(@split) { return [:nothing, part, :full] }
  if @need(part) < @minimum { [:nothing, part] } else { [:nothing, :full] }
}

// Returns how many minutes of rest the role takes up.
pub fn RestRule.need(self, role: Role) -> Minutes {
  match role {
    :nothing => 0
    :part(index) => @split[index]
    :full => @minimum
    :reduced => @reduce?.to else panic("the rest may be reduced")
    :shortened(length) => length
  }
}

// Returns how long after the previous rest this one may begin, if it has to last `need` minutes.
pub fn RestRule.window(self, need: Int) -> Int {
  finish = @finish_within else return @start_within else panic("a rule has a window")
  min(finish - need, @start_within else finish)
}

// The same, for the least rest that's complete, and neither shortened nor reduced.
pub fn RestRule.unshortened_window(self, parts_taken: Size) -> Int {
  @window(@unshortened_need(parts_taken))
}

pub fn RestRule.unshortened_need(self, parts_taken: Size) -> Minutes {
  if parts_taken + 1 == @split.size { min(@split[parts_taken], @minimum) } else { @minimum }
}

// The same, for the least rest that's complete, even if it's shortened or reduced.
pub fn RestRule.widest_window(self, parts_taken: Size, reduced_rests: Int) -> Int {
  @window(@least_need(parts_taken, reduced_rests))
}

pub fn RestRule.least_need(self, parts_taken: Size, reduced_rests: Int) -> Minutes {
  need = min(@unshortened_need(parts_taken), @shorten?.to else @minimum)
  if @can_reduce(reduced_rests) { min(need, @need(:reduced)) } else { need }
}

pub fn Deadline.for_rest(self, weeks: Weeks, start: Instant, end: Instant) -> Instant {
  match self {
    :minutes_after(minutes) => end + minutes
    :weeks_after(count) => weeks.end(weeks.containing(start) + count)
  }
}

// What a rest counts as, toward each kind. The same minutes count toward both.
pub data Roles { daily: Role = :nothing, weekly: Role = :nothing }

pub fn Roles.of(self, kind: Kind) -> edit Role {
  match kind {
    :daily => @daily
    :weekly => @weekly
  }
}

pub fn Roles.shortens_any(self) -> Bool { @daily is :shortened(_) or @weekly is :shortened(_) }

pub fn Rules.need(self, roles: Roles) -> Minutes {
  max(@daily_rest.need(roles.daily), @weekly_rest.need(roles.weekly))
}

// An overnight stop has a whole rest of either kind, or the last part of one.
pub fn Rules.is_overnight(self, roles: Roles) -> Bool {
  roles.daily.completes(@daily_rest.split) or roles.weekly.completes(@weekly_rest.split)
}

pub fn Rules.has_allowances(self) -> Bool { @driving.can_extend(0) or @daily_rest.can_reduce(0) }

// Returns the count of reduced rests after this rest. It starts again as a whole weekly rest ends.
pub fn Rules.reduced_after(self, roles: Roles, reduced_rests: Int) -> Int {
  if roles.weekly.completes(@weekly_rest.split) { return 0 }
  if roles.daily is :reduced { reduced_rests + 1 } else { reduced_rests }
}

// Returns how far into a rest its repayments begin, given the minutes that its roles take up. No
// minute that counts as a break or a rest also repays a debt.
pub fn Rules.repayment_start(self, need: Minutes) -> Minutes {
  claim result >= need and result >= @breaks.minimum and result >= @repayment_after

  max(need, max(@breaks.minimum, @repayment_after))
}
