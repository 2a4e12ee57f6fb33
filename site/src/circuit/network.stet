// Solves a network of resistors by nodal analysis. Nothing here knows about trailers.

// A resistor between two nodes, which are numbered from 0.
pub data Link { from: Int, to: Int, ohms: F64 }

pub data Network { node_count: Size, links: List<Link> }

// Pushes a current in at `source` and out at `sink`, and gives each node's voltage above the sink.
// A node that has no path to the sink is floating, and has none.
pub fn Network.drive(self, amps: F64, source: Int, sink: Int) -> List<F64?> {
  is_joined = @joined_to(sink)
  var rows = @conductances()
  var currents = List.filled(@node_count, 0.0)
  currents[source] = amps

  // Holding the sink and the floating nodes at zero leaves the equations with just one solution.
  for node in 0..@node_count {
    if node == sink or not is_joined[node] {
      rows[node].fill(0.0)
      rows[node][node] = 1.0
      currents[node] = 0.0
    }
  }

  volts = solve(rows, currents)
  List.filled_by(@node_count, node => if is_joined[node] { some(volts[node]) } else { none })
}

// The resistance between two nodes, or none if no path joins them.
pub fn Network.ohms_between(self, a: Int, b: Int) -> F64? { @drive(1.0, a, b)[a] }

// Says of each node whether a path joins it to `start`.
fn Network.joined_to(self, start: Int) -> List<Bool> {
  var is_joined = List.filled(@node_count, false)
  is_joined[start] = true
  var has_grown = true
  while has_grown {
    has_grown = false
    for link in @links {
      if is_joined[link.from] != is_joined[link.to] {
        is_joined[link.from] = true
        is_joined[link.to] = true
        has_grown = true
      }
    }
  }

  is_joined
}

// Row n, multiplied by the nodes' voltages, is the current that leaves node n through its links.
fn Network.conductances(self) -> List<List<F64>> {
  var rows = List.filled_by(@node_count, _ => List.filled(@node_count, 0.0))
  for link in @links {
    siemens = 1.0 / link.ohms
    rows[link.from][link.from] += siemens
    rows[link.to][link.to] += siemens
    rows[link.from][link.to] -= siemens
    rows[link.to][link.from] -= siemens
  }

  rows
}

// Gaussian elimination. It needs no pivoting, since each row's diagonal outweighs the rest of it.
fn solve(take rows: List<List<F64>>, take values: List<F64>) -> List<F64> {
  size = values.size
  for pivot in 0..size {
    for row in pivot + 1..size {
      if rows[row][pivot] == 0.0 { continue }
      factor = rows[row][pivot] / rows[pivot][pivot]
      for column in pivot..size { rows[row][column] -= factor * rows[pivot][column] }
      values[row] -= factor * values[pivot]
    }
  }

  for row in reverse 0..size {
    for column in row + 1..size { values[row] -= rows[row][column] * values[column] }
    values[row] /= rows[row][row]
  }

  values
}
