// Writes the outcome for a person to read.
import printf
import unicode
import ./clock { Instant, hours }
import ./debts { Debt, Repayment, Source }
import ./driver { Breach, Rule }
import ./moves { Obstacle }
import ./passes { Outcome }
import ./quiet_departures
import ./rules { Allowance, Kind, Role }
import ./search { DeadEnd }
import ./timetable { Row, TimeOff, Timetable }
import ./tour { Tour }

pub fn describe(tour: Tour, outcome: Outcome) -> Text {
  // No timetable is shown unless it's legal for this very tour.
  proved require if outcome is :found(timetable) { timetable.is_legal(tour) }

  sections: List<Text> = match outcome {
    :found(timetable) => {
      accounts = accounts_of(tour, timetable)
      [
        "Plan found. The tour ends {local(tour, tour.last_stop(), timetable.end)}.\n",
        rows_table(tour, timetable, accounts),
        debts_table(tour, accounts),
        next_rests(tour, timetable)
          + allowances_left(tour, timetable)
          + quiet_lines(tour, timetable),
        past_breaches(tour, timetable.past_breaches),
      ]
    }
    :impossible(dead_end) => [
      explain(tour, dead_end),
      past_breaches(tour, tour.opening.breaches + tour.opening.overdue_rests(tour.rules)),
    ]
    :gave_up(:effort) => ["The search gave up. A plan may still exist: try a larger --effort.\n"]
    :gave_up(:precision) => [
      "The search gave up. It found no plan, and couldn't show that none exists.\n",
    ]
  }

  sections.filter(section => not section.is_empty()).join("\n")
}

fn local(tour: Tour, stop: Size, at: Instant) -> Text { tour.zones[tour.stops[stop].zone].show(at) }

// Times that belong to no stop are shown by the clock that weeks begin by.
fn at_base(tour: Tour, at: Instant) -> Text { tour.rules.weeks.zone.show(at) }

fn place(tour: Tour, stop: Size) -> Text { printf.replace_control_chars(tour.stops[stop].place) }

// A debt that the tour has to deal with. They're numbered from 1, in this order.
data Account { debt: Debt, repayment: Repayment? }

fn accounts_of(tour: Tour, timetable: Timetable) -> List<Account> {
  ledger = timetable.driver.ledger
  in_tour = ledger.repaid[tour.opening.driver.ledger.repaid.size..]
  in_tour.map(repayment => Account { debt: repayment.debt, repayment })
    + ledger.by_deadline().map(debt => Account { debt, repayment: none })
}

fn number(accounts: [Account], debt: Debt) -> Int {
  1
    + (accounts.find_where(account => account.debt.source == debt.source)
      else panic("it's repaid or owed"))
}

fn rows_table(tour: Tour, timetable: Timetable, accounts: [Account]) -> Text {
  var lines: List<List<Text>> = [
    ["From", "To", "Length", "Cont.", "Day", "Week", "2 weeks", "Owed", "Activity"],
  ]
  for row in timetable.rows {
    totals = row.totals
    minutes = [
      row.end - row.start,
      totals.continuous,
      totals.daily,
      totals.week,
      totals.two_weeks(),
      row.owed,
    ]
    from = if row.activity is :drive { row.stop - 1 } else { row.stop }
    times: List<Text> = [local(tour, from, row.start), local(tour, row.stop, row.end)]
    lines.push(times + minutes.map(each => hours(each)) + [activity(tour, row, accounts)])
  }

  unicode.format_table(lines, [:left, :left, :right, :right, :right, :right, :right, :right])
}

fn activity(tour: Tour, row: Row, accounts: [Account]) -> Text {
  here = place(tour, row.stop)
  match row.activity {
    :drive => {
      mark = if row.totals.daily > tour.rules.driving.daily { " (extended day)" } else { "" }
      "drive {place(tour, row.stop - 1)} to {here}{mark}"
    }
    :work => "work at {here}"
    :wait => "wait on duty at {here}"
    :rest(time_off) => {
      var text = "{rest_name(tour, time_off)} at {here}"
      for repayment in time_off.repaid {
        text += ", repays debt {number(accounts, repayment.debt)}"
      }

      for debt in time_off.incurred { text += ", leaves debt {number(accounts, debt)}" }
      text
    }
  }
}

// A rest that counts toward a longer kind isn't also called by the shorter ones that go with it.
fn rest_name(tour: Tour, time_off: TimeOff) -> Text {
  rules = tour.rules
  roles = time_off.roles
  weekly = role_name("weekly rest", roles.weekly, rules.weekly_rest.split)
  daily = role_name("daily rest", roles.daily, rules.daily_rest.split)
  if weekly is some(longer) {
    if roles.daily is :full and roles.weekly.completes(rules.weekly_rest.split) { return longer }
    return if daily is some(shorter) { "{longer} and {shorter}" } else { longer }
  }

  daily else role_name("break", time_off.as_break, rules.breaks.split) else "off duty"
}

fn role_name(noun: Str, role: Role, split: [rules.Length]) -> Text? {
  match role {
    :nothing => none
    :part(index) => "{noun} (part {index + 1} of {split.size})"
    :full => "{noun}"
    :reduced => "{noun} (reduced)"
    :shortened(length) => "{noun} (shortened to {hours(length)})"
  }
}

fn debts_table(tour: Tour, accounts: [Account]) -> Text {
  if accounts.is_empty() { return "" }
  var lines: List<List<Text>> = [["Debt", "Length", "Cause", "Deadline", "Status"]]
  for index, account in accounts {
    debt = account.debt
    status = if account.repayment is some(repayment) {
      "repaid from {at_base(tour, repayment.start)} to {at_base(tour, repayment.end)}"
    } else {
      "still owed after the tour"
    }

    lines.push([
      "{index + 1}",
      hours(debt.minutes),
      cause(tour, debt.source),
      at_base(tour, debt.due),
      status,
    ])
  }

  unicode.format_table(lines, [:left, :right])
}

fn cause(tour: Tour, source: Source) -> Text {
  match source {
    :listed(index) => "history.debts[{index}]"
    :shortened(:history(index), kind) => "the {kind} rest in history.periods[{index}]"
    :shortened(:stop(stop), kind) => "the {kind} rest at {place(tour, stop)}"
  }
}

fn next_rests(tour: Tour, timetable: Timetable) -> Text {
  var text = ""
  for kind in Kind.all {
    parts_taken = timetable.driver.cycle(kind).parts_taken
    rule = tour.rules.rest(kind)
    due = local(tour, tour.last_stop(), timetable.driver.rest_due(tour.rules, kind))
    text += "The next {kind} rest, of {hours(rule.unshortened_need(parts_taken))}, has to begin by {due}.\n"
  }

  text
}

fn allowances_left(tour: Tour, timetable: Timetable) -> Text {
  var text = ""
  if tour.rules.driving.extend is some(Allowance { times, .. }) {
    text += "Extended days left this week: {times - timetable.driver.extended_days} of {times}.\n"
  }

  if tour.rules.daily_rest.reduce is some(Allowance { times, .. }) {
    text += "Reduced daily rests left: {times - timetable.driver.reduced_rests} of {times}.\n"
  }

  text
}

fn quiet_lines(tour: Tour, timetable: Timetable) -> Text {
  var text = ""
  for departure in quiet_departures.find(tour, timetable.rows) {
    when = local(tour, departure.stop, departure.at)
    text += "The coach leaves {place(tour, departure.stop)} in quiet hours, {when}.\n"
  }

  text
}

fn rule_name(tour: Tour, rule: Rule) -> Text {
  limits = tour.rules.driving
  match rule {
    :continuous_driving => "the limit of {hours(limits.continuous)} on continuous driving"
    :daily_driving => {
      why = if limits.extend is none { "" } else { ", with no extended day left" }
      "the limit of {hours(limits.daily)} on daily driving{why}"
    }
    :extended_driving => "the limit of {hours(limits.for_day(is_extended: true))} on daily driving"
    :weekly_driving => "the limit of {hours(limits.weekly)} on weekly driving"
    :two_week_driving => "the limit of {hours(limits.two_weeks)} on driving in two weeks"
    :rest_in_time(kind) => "the time by which a {kind} rest is due"
    :rest_as_counted => "the least length of a rest"
    :repaid_in_time(source) => "the deadline for the debt from {cause(tour, source)}"
  }
}

fn past_breaches(tour: Tour, breaches: [Breach]) -> Text {
  if breaches.is_empty() { return "" }
  var text = "Warning: before the tour, the driver had already broken these.\n"
  for breach in breaches {
    text += "- {rule_name(tour, breach.rule)}, by {at_base(tour, breach.at)}\n"
  }

  text + "If a rest in the history was a shortened one, say so with counts_as.\n"
}

fn explain(tour: Tour, dead_end: DeadEnd) -> Text {
  here = "{place(tour, dead_end.stop)} (stops[{dead_end.stop}])"
  goal = if dead_end.stop == tour.last_stop() {
    "end the tour at {here}"
  } else {
    "go on from {here} to {place(tour, dead_end.stop + 1)}"
  }

  var text =
    "No plan exists. However the rests are placed, the driver can't {goal} without breaking"
  text += if dead_end.obstacles.size == 1 { ":\n" } else { " one of these:\n" }
  for obstacle in dead_end.obstacles { text += "- {obstacle_name(tour, obstacle)}\n" }
  text
}

fn obstacle_name(tour: Tour, obstacle: Obstacle) -> Text {
  match obstacle {
    :rule(rule) => rule_name(tour, rule)
    :departure(stop) => {
      at = tour.stops[stop].depart else panic("the stop has a fixed departure")
      "the fixed departure from {place(tour, stop)}, {local(tour, stop, at)}"
    }
    :arrival(stop) => {
      at = tour.stops[stop].arrive_by else panic("the stop has a latest arrival")
      "the latest arrival at {place(tour, stop)}, {local(tour, stop, at)}"
    }
  }
}
