import ../circuit/faults
import ../circuit/trailer { Trailer }

fn every_setup() -> List<Setup> {
  var setups: List<Setup> = [setup.all_on, Setup { ..setup.all_on, is_fuse_blown: true }]
  for switch in Switch.all { setups += setups.map(one => one.flipping(switch)) }
  for connector in Connector.all { setups += setups.map(one => one.toggling(connector)) }
  setups
}

test "with any fault, the steps from one safe setup to another get there and spare the fuse" {
  expect Set.of(every_setup()).size == 128
  for fault in faults.all() {
    safe = Set.of(every_setup().filter(one => not Trailer(fault, one).blows_fuse()))
    for start in safe {
      for wanted in safe {
        // No step blows a fuse, so there's no way to such a setup.
        if wanted.is_fuse_blown and not start.is_fuse_blown { continue }
        var bench = start
        for step in between(start, wanted) {
          bench = step.applied_to(bench)
          expect safe.has(bench)
        }

        expect bench == wanted
      }
    }
  }
}

test "taking any step leaves the others as they were" {
  for bench in every_setup() {
    for wanted in every_setup() {
      steps = between(bench, wanted)
      for taken in steps {
        expect between(taken.applied_to(bench), wanted) == steps.filter(step => step != taken)
      }
    }
  }
}
