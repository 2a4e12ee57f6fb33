type Node = Int where 0 <= it < 6
type Ohms = Int where 1 <= it <= 1000

fn network_of(links: [(Node, Node, Ohms)]) -> Network {
  Network {
    node_count: 6,
    links: links.map(((from, to, ohms)) => Link { from, to, ohms: F64(ohms) }),
  }
}

pub fn is_near(found: F64?, expected: F64) -> Bool {
  found is some(value) and (value - expected).abs() < 0.000001
}

test "resistors in series add up" {
  expect is_near(network_of([(0, 1, 2), (1, 2, 3)]).ohms_between(0, 2), 5.0)
}

test "resistors in parallel share the current" {
  expect is_near(network_of([(0, 1, 6), (1, 0, 3)]).ohms_between(0, 1), 2.0)
}

test "an unbalanced bridge has its textbook resistance" {
  bridge = network_of([(0, 1, 1), (0, 2, 2), (1, 2, 1), (1, 3, 2), (2, 3, 1)])
  expect is_near(bridge.ohms_between(0, 3), 1.4)
}

test "nodes that no path joins have no resistance and no voltage" {
  network = network_of([(0, 1, 2), (2, 3, 3)])
  expect network.ohms_between(0, 3) is none
  expect network.drive(2.0, 0, 1) == [some(4.0), some(0.0), none, none, none, none]
}

test "the current into each node equals the current out" (links: List<(Node, Node, Ohms)>) {
  network = network_of(links + [(0, 1, 10)])
  volts = network.drive(3.0, 0, 1)
  var leaving = [0.0; 6]
  for link in network.links {
    expect (volts[link.from] is none) == (volts[link.to] is none)
    amps = ((volts[link.from] else 0.0) - (volts[link.to] else 0.0)) / link.ohms
    leaving[link.from] += amps
    leaving[link.to] -= amps
  }

  for node, expected in [3.0, -3.0, 0.0, 0.0, 0.0, 0.0] { expect is_near(leaving[node], expected) }
}
