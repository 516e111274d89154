// The model is given a timetable's rests, and works out for itself all that should be printed.
import random
import time
import ./clock { Zone }
import ./clock_model { offset_text, time_text, week_of, week_start }
import ./driver { Rest }
import ./history_model { is_in_window, is_whole, reductions_left, rule_for }
import ./model { Books, Journey, Span }
import ./planner
import ./rules { RestRule }
import ./samples { leg, plenty, tour_of }
import ./tape
import ./timetable { plan_of }
import ./worlds { World }

type Line = List<Text>

// Cells are parted by two spaces or more.
fn cells_of(text: Str) -> List<Line> {
  text.lines().filter(line => not line.is_empty()).map(line => {
    line.split_text("  ").filter(cell => not cell.is_empty()).map(cell => "{cell.trim()}")
  })
}

fn shown(zone: Zone, at: Int) -> Text {
  offset = clock_model.offset(zone, at)
  weekday = time.date(Moment.from_seconds((at + offset) * 60)).weekday()
  name = ["Mon", "Tue", "Wed", "Thu", "Fri", "Sat", "Sun"][weekday - 1]
  "{name} {time_text(at + offset)} {offset_text(offset)}"
}

fn span_text(minutes: Int) -> Text { "{minutes / 60}:{minutes % 60 / 10}{minutes % 10}" }

data Expected { tour: Tour, plan: List<Rest>, journey: Journey, books: Books }

fn Expected.at_stop(self, stop: Int, at: Int) -> Text {
  shown(@tour.zones[@tour.stops[stop].zone], at)
}

fn Expected.at_base(self, at: Int) -> Text { shown(@tour.rules.weeks.zone, at) }

// Debts are numbered in the order of their repayments, and then of their deadlines.
fn Expected.debts(self) -> List<Debt> {
  @books.repaid.map(repayment => repayment.debt) + @books.owed().sorted_by(debt => debt.due)
}

fn Expected.number(self, source: Source) -> Int {
  1 + (@debts().find_where(debt => debt.source == source) else panic("it's in the books"))
}

fn Expected.owed_at(self, at: Int) -> Int {
  incurred = @books.debts.filter(debt => {
    not (debt.source is :shortened(:stop(stop), _) and @journey.rests[stop].1 > at)
  })

  incurred.sum(debt => Int(debt.minutes))
    - @books.repaid.filter(each => each.end <= at).sum(each => each.end - each.start)
}

fn named(noun: Str, role: Role, parts: Int) -> List<Text> {
  match role {
    :nothing => []
    :full => ["{noun}"]
    :reduced => ["{noun} (reduced)"]
    :part(index) => ["{noun} (part {index + 1} of {parts})"]
    :shortened(length) => ["{noun} (shortened to {span_text(length)})"]
  }
}

fn Expected.rest_text(self, span: Span) -> Text {
  rules = @tour.rules
  rest = @plan[span.stop]
  var names = named("weekly rest", rest.roles.weekly, rules.weekly_rest.split.size)
  if rest.roles.daily != :full or not is_whole(rules.weekly_rest, rest.roles.weekly) {
    names += named("daily rest", rest.roles.daily, rules.daily_rest.split.size)
  }

  as_break = @journey.tape.breaks(rules).first_where(each => each.end == span.end)
  if names.is_empty() {
    names = named("break", as_break?.role else :nothing, rules.breaks.split.size)
  }

  var text = "{if names.is_empty() { "off duty" } else { names.join(" and ") }} at Town {span.stop}"
  for source in rest.repays { text += ", repays debt {@number(source)}" }
  for debt in @books.debts {
    if debt.source is :shortened(:stop(stop), _) and stop == span.stop {
      text += ", leaves debt {@number(debt.source)}"
    }
  }

  text
}

fn Expected.row(self, span: Span, week: Int) -> Line {
  totals = @journey.tape.totals(@tour.rules, span.end, week)
  from = if span.doing is :drive { span.stop - 1 } else { span.stop }
  [
    @at_stop(from, span.start),
    @at_stop(span.stop, span.end),
    span_text(span.end - span.start),
    span_text(totals.continuous),
    span_text(totals.daily),
    span_text(totals.week),
    span_text(totals.week + totals.last_week),
    span_text(@owed_at(span.end)),
    match span.doing {
      :drive if totals.daily > @tour.rules.driving.daily =>
        "drive Town {from} to Town {span.stop} (extended day)"
      :drive => "drive Town {from} to Town {span.stop}"
      :work => "work at Town {span.stop}"
      :wait => "wait on duty at Town {span.stop}"
      :rest => @rest_text(span)
    },
  ]
}

// A leg has a row for each week that it's in.
fn Expected.rows(self, span: Span) -> List<Line> {
  weeks = @tour.rules.weeks
  if span.doing is not :drive { return [@row(span, week_of(weeks, span.end))] }
  var rows = List<Line>()
  for week in week_of(weeks, span.start)..=week_of(weeks, span.end - 1) {
    start = max(span.start, week_start(weeks, week))
    end = min(span.end, week_start(weeks, week + 1))
    rows.push(@row(Span { ..span, start, end }, week))
  }

  rows
}

fn cause_text(source: Source) -> Text {
  match source {
    :listed(index) => "history.debts[{index}]"
    :shortened(:history(index), kind) => "the {kind} rest in history.periods[{index}]"
    :shortened(:stop(stop), kind) => "the {kind} rest at Town {stop}"
  }
}

fn Expected.debt_row(self, debt: Debt) -> Line {
  status: Text = match @books.repaid.first_where(repayment => repayment.debt == debt) {
    some(repayment) => "repaid from {@at_base(repayment.start)} to {@at_base(repayment.end)}"
    none => "still owed after the tour"
  }

  [
    "{@number(debt.source)}",
    span_text(debt.minutes),
    cause_text(debt.source),
    @at_base(debt.due),
    status,
  ]
}

fn Expected.next_rest(self, kind: Kind) -> Text {
  rule: RestRule = rule_for(@tour.rules, kind)
  cycle = @journey.past.cycles[Int(kind)]
  var since = cycle.since, parts = Int(cycle.parts_taken)
  for at, rest in @plan {
    role = if kind is :daily { rest.roles.daily } else { rest.roles.weekly }
    if role is :part(_) { parts += 1 }
    if is_whole(rule, role) or not @journey.tape.has_worked_before(@journey.rests[at].0) {
      since = @journey.rests[at].1
      parts = 0
    }
  }

  need = if parts == rule.split.size - 1 {
    min(rule.split[parts], rule.minimum)
  } else {
    rule.minimum
  }

  var elapsed = 0
  while is_in_window(rule, elapsed + 1, need) { elapsed += 1 }
  due = @at_stop(@plan.size - 1, since + elapsed)
  "The next {kind} rest, of {span_text(need)}, has to begin by {due}."
}

fn Expected.lines(self, world: World) -> List<Line> {
  last = @plan.size - 1
  var lines: List<Line> = [
    ["Plan found. The tour ends {@at_stop(last, @journey.rests[last].0)}."],
    ["From", "To", "Length", "Cont.", "Day", "Week", "2 weeks", "Owed", "Activity"],
  ]
  for span in @journey.spans { lines += @rows(span) }
  if not @debts().is_empty() {
    lines.push(["Debt", "Length", "Cause", "Deadline", "Status"])
  }

  for debt in @debts() { lines.push(@debt_row(debt)) }
  for kind in Kind.all { lines.push([@next_rest(kind)]) }
  rules = @tour.rules
  if rules.driving.extend is some(extend) {
    taken = tape.in_same_week(rules, @journey.tape.extensions(rules), @journey.tape.now())
    lines.push(["Extended days left this week: {extend.times - taken} of {extend.times}."])
  }

  if rules.daily_rest.reduce is some(reduce) {
    left = reductions_left(rules, :daily, @journey.past.rests + @plan.map(rest => rest.roles))
    lines.push(["Reduced daily rests left: {left} of {reduce.times}."])
  }

  for stop in 0..last {
    at = @journey.departure(stop)
    if model.is_overnight(world, @plan[stop]) and model.is_quiet(world, stop, at) {
      lines.push(["The coach leaves Town {stop} in quiet hours, {@at_stop(stop, at)}."])
    }
  }

  lines
}

// The history's own breaches, and any rest that it had already made late.
fn Expected.warnings(self) -> List<Line> {
  past = @journey.past
  var breaches = past.breaches
  for kind in Kind.all {
    rule = rule_for(@tour.rules, kind)
    role = if kind is :daily { @plan[0].roles.daily } else { @plan[0].roles.weekly }
    elapsed = past.last_worked - past.cycles[Int(kind)].since
    if is_whole(rule, role)
        and not is_in_window(rule, elapsed, history_model.minutes_for(rule, role)) {
      breaches.push(Breach { rule: :rest_in_time(kind), at: past.last_worked })
    }
  }

  warning_lines(@tour, breaches)
}

fn warning_lines(tour: Tour, breaches: [Breach]) -> List<Line> {
  if breaches.is_empty() { return [] }
  var lines: List<Line> = [
    ["Warning: before the tour, the driver had already broken these."],
    ["If a rest in the history was a shortened one, say so with counts_as."],
  ]
  for breach in breaches {
    lines.push(["- {rule_text(tour, breach.rule)}, by {shown(tour.rules.weeks.zone, breach.at)}"])
  }

  lines
}

fn rule_text(tour: Tour, rule: Rule) -> Text {
  limits = tour.rules.driving
  match rule {
    :continuous_driving => "the limit of {span_text(limits.continuous)} on continuous driving"
    :extended_driving => "the limit of {span_text(limits.extend?.to else 0)} on daily driving"
    :daily_driving if limits.extend is not none =>
      "the limit of {span_text(limits.daily)} on daily driving, with no extended day left"
    :daily_driving => "the limit of {span_text(limits.daily)} on daily driving"
    :weekly_driving => "the limit of {span_text(limits.weekly)} on weekly driving"
    :two_week_driving => "the limit of {span_text(limits.two_weeks)} on driving in two weeks"
    :rest_in_time(kind) => "the time by which a {kind} rest is due"
    :repaid_in_time(source) => "the deadline for the debt from {cause_text(source)}"
    :rest_as_counted => panic("a history with such a rest is refused")
  }
}

// Returns what was printed.
fn checked_report(seed: Int, world: World, found: Timetable) -> Text {
  tour = world.tour
  plan = plan_of(found, tour)
  expect (seed, model.is_legal(world, plan)) == (seed, true)
  journey = model.travel(world, plan) else panic("the plan is legal")
  books = model.settle(tour.rules, journey, plan) else panic("the plan is legal")
  expected = Expected { tour, plan, journey, books }

  text = describe(tour, :found(found))
  printed = cells_of(text)
  lines = expected.lines(world)
  expect (seed, printed.first_items(lines.size).map(line => line)) == (seed, lines)
  expect (seed, printed[lines.size..].sorted()) == (seed, expected.warnings().sorted())
  text
}

// Checks the planner's timetable, if there is one, and then another legal one. That may have rows
// that the planner avoids, such as waiting on duty.
fn checked_reports(seed: Int, world: World) -> List<Text> {
  :found(found) = planner.plan(world.tour, plenty) else return []
  var rng = random.new(seed), plan = plan_of(found, world.tour)
  for _ in 0..40 {
    var changed = copy plan
    worlds.nudge(edit changed, edit rng, world.unit)
    _ = timetable.follow(world.tour, changed) catch _ { continue }
    plan = changed
  }

  [found, timetable.follow(world.tour, plan)].map(each => checked_report(seed, world, each))
}

// Checks the reports on worlds of several sizes, and returns all that was printed.
fn check_random_reports<E>(world_for: fn(Int, Int) -> World fails E) -> List<Text> {
  var printed = List<Text>()
  for (unit, count) in [(1, 1500), (20, 300), (1260, 100)] {
    for seed in 0..count { printed += checked_reports(seed, world_for(seed, unit)) }
  }

  printed
}

test "each printed time, total and debt of a random tour is the model's" {
  set_time_limit(120s)
  printed = check_random_reports((seed, unit) => worlds.world(seed, unit, :varied))

  // The tours have to reach the parts of the report that are easiest to get wrong.
  parts = ["repays debt", "leaves debt", "still owed", "history.periods", "wait on", "Warning"]
  expect parts.filter(words => not printed.any(text => text.contains(words))) == []
}

test "all that's printed about allowances is the model's" {
  set_time_limit(120s)
  printed = check_random_reports((seed, unit) => worlds.world(seed, unit, :with_allowances))

  parts = [
    "(extended day)",
    "(reduced)",
    "rests left: 1 of 2",
    "this week: 1 of 2",
    "no extended day left",
    "daily driving, by",
  ]
  expect parts.filter(words => not printed.any(text => text.contains(words))) == []
}

test "all that's printed with quiet hours is the model's" {
  set_time_limit(120s)
  printed = check_random_reports((seed, unit) => worlds.with_quiet_hours(seed, unit))

  expect printed.any(text => text.contains("leaves Town 0") and text.contains("Warning"))
  expect printed.any(text => text.count("in quiet hours") > 1)
}

// Says whether no whole rest, however it's shortened or reduced, was in time when the history's
// last work ended.
fn was_overdue(world: World, kind: Kind) -> Bool {
  past = world.past
  rule = rule_for(world.tour.rules, kind)
  cycle = past.cycles[Int(kind)]
  var lengths: List<Int> = [rule.minimum]
  if rule.shorten is some(shorten) { lengths.push(shorten.to) }
  if cycle.parts_taken == rule.split.size - 1 { lengths.push(rule.split[cycle.parts_taken]) }
  if reductions_left(world.tour.rules, kind, past.rests) > 0 {
    lengths.push(history_model.minutes_for(rule, :reduced))
  }

  past.tape.has_worked_before(past.last_worked)
    and not lengths.any(length => is_in_window(rule, past.last_worked - cycle.since, length))
}

test "with no plan, the reasons are followed by every past breach and overdue rest" {
  set_time_limit(120s)
  var seen = Set<List<Kind>>()
  for seed in 0..3000 {
    world = worlds.world(seed, 1, worlds.Variety.all[seed % 3])
    :impossible(dead_end) = planner.plan(world.tour, plenty) else continue
    overdue = Kind.all.filter(kind => was_overdue(world, kind))
    late = overdue.map(kind => Breach { rule: :rest_in_time(kind), at: world.past.last_worked })
    printed = cells_of(describe(world.tour, :impossible(dead_end)))
    expect (seed, printed[1 + dead_end.obstacles.size..].sorted())
      == (seed, warning_lines(world.tour, world.past.breaches + late).sorted())
    seen.add(overdue)
  }

  expect seen.size == 4
}

test "a search with no passes left doesn't say that there's no plan" {
  expect describe(tour_of([leg(60)]), :gave_up(:precision))
    == "The search gave up. It found no plan, and couldn't show that none exists.\n"
}
