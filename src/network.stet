// A simple temporal network: unknown times, and limits on the gaps between them. One network
// stands for every way of choosing those times, so the search needn't try them minute by minute.

// The variable that's always 0.
const origin = -1

// The largest gap between two points, when nothing limits it.
pub const unbounded = 1 << 60

// A variable plus a constant.
pub data Point { variable: Int, offset: Int = 0 }

pub fn fixed(value: Int) -> Point { Point { variable: origin, offset: value } }

pub fn Point.plus(self, minutes: Int) -> Point { Point { ..self, offset: @offset + minutes } }

// `gaps` is a square matrix, of the most by which each variable can exceed each other one. Every
// entry is kept as tight as the rest imply, so a variable can be dropped without losing anything.
pub type Network { variables: List<Int>, gaps: List<Int> }

pub fn Network.new() -> Network { Network { variables: [origin], gaps: [0] } }

fn Network.index(self, variable: Int) -> Size {
  @variables.find(variable) else panic("a point's variable is in its network")
}

fn Network.gap(self, row: Size, column: Size) -> Int { @gaps[row * @variables.size + column] }

// Returns the most by which `a` can exceed `b`.
pub fn Network.most(self, a: Point, b: Point) -> Int {
  gap = @gap(@index(a.variable), @index(b.variable))
  if gap == unbounded { unbounded } else { gap + a.offset - b.offset }
}

pub fn Network.earliest(self, point: Point) -> Int { -@most(fixed(0), point) }

pub fn Network.latest(self, point: Point) -> Int { @most(point, fixed(0)) }

// Requires that `a` is no later than `b`. If it can't be, this returns false and changes nothing.
pub fn Network.order(edit self, a: Point, b: Point) -> Bool {
  from = @index(a.variable)
  to = @index(b.variable)
  limit = b.offset - a.offset
  if @gap(from, to) <= limit { return true }
  if @gap(to, from) < -limit { return false }

  size = @variables.size
  for row in 0..size {
    first = @gap(row, from)
    if first == unbounded { continue }
    for column in 0..size {
      last = @gap(to, column)
      if last == unbounded { continue }
      @gaps[row * size + column] = min(@gap(row, column), first + limit + last)
    }
  }

  true
}

pub fn Network.pin(edit self, point: Point, value: Int) -> Bool {
  @order(point, fixed(value)) and @order(fixed(value), point)
}

// Returns a network that has only the variables of these points, and a new one that's free.
pub fn Network.continued(self, points: [Point], new_variable: Int) -> Network {
  var variables: List<Int> = [origin]
  for point in points { variables.push_unique(point.variable) }
  kept = variables.map(variable => @index(variable))
  variables.push(new_variable)

  size = variables.size
  var gaps = List.filled(size * size, unbounded)
  for row, old_row in kept {
    for column, old_column in kept { gaps[row * size + column] = @gap(old_row, old_column) }
  }

  gaps[size * size - 1] = 0
  Network { variables, gaps }
}

// Adds the other network's limits on the variables that both have. Returns false if they clash.
pub fn Network.meet(edit self, other: Network) -> Bool {
  shared = @variables.filter(variable => other.variables.has(variable))
  for a in shared {
    for b in shared {
      gap = other.most(Point { variable: a }, Point { variable: b })
      if gap == unbounded { continue }
      if not @order(Point { variable: a }, Point { variable: b, offset: gap }) { return false }
    }
  }

  true
}
