type Variable = Int where -1 <= it <= 2
type Offset = Int where -4 <= it <= 4

fn point(variable: Int) -> Point { Point { variable } }

// Has the variables 0, 1 and 2, each between 0 and 4.
fn small_network() -> Network {
  var network = Network()
  for variable in 0..3 {
    network = network.continued([point(0), point(1)][..variable], variable)
    expect network.order(fixed(0), point(variable)) and network.order(point(variable), fixed(4))
  }

  network
}

test "agrees with a list of every solution" (limits: List<(Variable, Variable, Offset)>) {
  var network = small_network()
  var solutions = List.filled_by(125, n => [0, n % 5, n / 5 % 5, n / 25])
  for (a, b, offset) in limits {
    left = solutions.filter(values => values[a + 1] <= values[b + 1] + offset)
    expect network.order(point(a), point(b).plus(offset)) == not left.is_empty()
    if not left.is_empty() { solutions = left }
  }

  smaller = network.continued([point(2), point(0)], 3)
  var met = small_network()
  expect met.meet(smaller)
  for a in -1..3 {
    for b in -1..3 {
      most = solutions.map(values => values[a + 1] - values[b + 1]).max()
      expect network.most(point(a), point(b)) == most
      if a != 1 and b != 1 { expect met.most(point(a), point(b)) == most }
    }
  }
}

test "a new variable is free until it's limited" {
  var network = Network().continued([], 0)
  expect network.order(fixed(5), point(0))
  expect network.earliest(point(0).plus(2)) == 7 and network.latest(point(0).plus(2)) == unbounded
  expect not network.pin(point(0), 4)
  expect network.pin(point(0), 9) and network.latest(point(0)) == 9
}
