// The choices for the rest at a stop.
part of moves

// A role for the rest, and the debt that it leaves.
data Choice { role: Role, owed: Int = 0 }

// The lengths of time off that do the same for the continuous driving limit.
data BreakClass { least: Int, most: Int?, role: Role }

fn Moves.rests(
  edit self,
  tour: Tour,
  take position: Position,
  edit budget: Budget,
) -> List<Position> {
  if tour.stops[@context.at].allows is :no_rest { return [position] }
  if @context.at == 0 and not tour.opening.driver.has_worked {
    for kind in Kind.all { position.cycle(kind).since = @rest_end() }
    return @repayments(tour, position, edit budget) + [position]
  }

  var rested = List<Position>()
  for with_daily in take @count_toward(tour, position, :daily, edit budget) {
    var counted = @count_toward(tour, with_daily, :weekly, edit budget)
    for edit with_both in counted {
      with_both.reduced_rests =
        tour.rules.reduced_after(with_both.rest.roles, position.reduced_rests)
      rested.append(@count_as_break(tour, with_both, edit budget))
    }
  }

  rested
}

// Returns a position for each role that the rest can have toward this kind.
fn Moves.count_toward(
  edit self,
  tour: Tour,
  position: Position,
  kind: Kind,
  edit budget: Budget,
) -> List<Position> {
  if not tour.stops[@context.at].allows.covers(kind) { return [position] }
  rule = tour.rules.rest(kind)
  cycle = position.cycle(kind)
  longest = position.network.most(@rest_end(), position.now)

  var counted = List<Position>()
  var unshortened = rule.unshortened_roles(cycle.parts_taken).map(role => Choice { role })
  if rule.can_reduce(position.reduced_rests)
      and rule.need(:reduced) < rule.unshortened_need(cycle.parts_taken) {
    unshortened.push(Choice { role: :reduced })
  }

  for choice in unshortened + @shortened_choices(tour, position, kind, longest) {
    role = choice.role
    need = rule.need(role)
    if not @check_time(need <= longest) { continue }
    budget.spend(steps_for_a_move)
    var next = copy position
    is_in_time = next.network.order(next.now.plus(need), @rest_end())
      and @keep_window(tour, edit next, kind, role)
    if not @check(is_in_time, :rule(:rest_in_time(kind))) { continue }

    next.rest.roles.of(kind) = role
    next.cycle(kind).parts_taken = role.parts_after(rule.split, cycle.parts_taken)
    if role.completes(rule.split) {
      next.cycle(kind).since = @rest_end()
      if kind is :daily {
        next.daily_driving = 0
        next.is_day_extended = false
      }
    }

    if role is :reduced and not @spend_allowance(edit next) { continue }
    if choice.owed > 0 { @incur(tour, edit next, kind, choice.owed) }

    counted.push(next)
  }

  counted
}

fn Moves.keep_window(self, tour: Tour, edit position: Position, kind: Kind, role: Role) -> Bool {
  rule = tour.rules.rest(kind)
  if @is_excused(tour, kind) or not role.completes(rule.split) { return true }
  position.network.order(
    position.now,
    position.cycle(kind).since.plus(rule.window(rule.need(role))),
  )
}

// A rest that the history has already made late can still be taken before the tour sets off.
fn Moves.is_excused(self, tour: Tour, kind: Kind) -> Bool {
  @context.at == 0 and tour.opening.driver.is_overdue(tour.rules, kind)
}

fn break_classes(rule: rules.BreakRule, parts_taken: Size) -> List<BreakClass> {
  var classes = List<BreakClass>(), least = 0
  loop {
    role = rule.role(parts_taken, least)
    if role.completes(rule.split) { return classes + [BreakClass { least, most: none, role }] }
    part = rule.split.get(parts_taken) else rule.minimum
    next = if role is :nothing { min(part, rule.minimum) } else { rule.minimum }
    classes.push(BreakClass { least, most: next - 1, role })
    least = next
  }
}

fn Moves.count_as_break(
  edit self,
  tour: Tour,
  position: Position,
  edit budget: Budget,
) -> List<Position> {
  if @context.at == tour.last_stop() { return [position] }
  need = tour.rules.need(position.rest.roles)
  split = tour.rules.breaks.split
  var counted = List<Position>()
  for class in break_classes(tour.rules.breaks, position.break_parts_taken) {
    if class.most is some(most) and most < need { continue }
    budget.spend(steps_for_a_move)
    var next = copy position
    if not @check_time(next.network.order(next.now.plus(class.least), @rest_end())) { continue }
    if class.most is some(most) and not next.network.order(@rest_end(), next.now.plus(most)) {
      continue
    }

    next.break_parts_taken = class.role.parts_after(split, next.break_parts_taken)
    if class.role.completes(split) { next.continuous = 0 }
    next.idle += @cost_of_rest(tour, max(need, class.least))
    if class.most is none { counted.append(@repayments(tour, next, edit budget)) }
    counted.push(next)
  }

  counted
}

// Time off is free where the coach would be standing anyway. The extra minute for each stop makes
// one break better than the same time in parts.
fn Moves.cost_of_rest(self, tour: Tour, least: Int) -> Int {
  is_free = @context.at == 0 or tour.stops[@context.at].depart is not none
  if @settings.mode is :lenient or is_free or least == 0 { 0 } else { least + 1 }
}
