import ../circuit/faults
import ../circuit/readings { agree }
import ../circuit/setup { every_setup }
import ../circuit/trailer { Trailer }
import ./coach
import ./hunt { Hunt }
import ./jobs

test "with any fault, the steps from one safe setup to another get there and spare the fuse" {
  expect Set.of(every_setup()).size == 128
  for fault in faults.all() {
    safe = Set.of(every_setup().filter(one => not Trailer(fault, one).blows_fuse()))
    for start in safe {
      for wanted in safe {
        // No step blows a fuse, so there's no way to such a setup.
        if wanted.is_fuse_blown and not start.is_fuse_blown { continue }
        var bench = start
        for step in between(start, wanted) {
          bench = step.applied_to(bench)
          expect safe.has(bench)
        }

        expect bench == wanted
      }
    }
  }
}

test "taking any step leaves the others as they were" {
  for bench in every_setup() {
    for wanted in every_setup() {
      steps = between(bench, wanted)
      for taken in steps {
        expect between(taken.applied_to(bench), wanted) == steps.filter(step => step != taken)
      }
    }
  }
}

// Follows each hint step by step, until the fault is found.
fn follow_hints(edit current: Hunt) {
  while current.notebook.suspects.size > 1 {
    suspects = copy current.notebook.suspects
    hint = current.hint() else panic("there's no hint")
    for step in current.steps_for(hint) {
      next = step.applied_to(current.setup)
      current.play(:arrange(next))
      expect current.setup == next
    }

    expect current.setup == hint.check.setup
    if hint.check.method is :meter(mode, red, black) { current.play(:measure(mode, red, black)) }
    shown = current.notebook.recall(hint.check) else current.lamps()
    expect coach.branches(hint.check, suspects).any(branch => agree(branch.outcome, shown))
    expect current.notebook.suspects.size < suspects.size
  }
}

test "from any setup, with any fault, each hint's steps give a listed outcome and narrow the search" {
  set_time_limit(120s)
  fault = each(faults.Level.basic.suspects())
  for start in every_setup() {
    var current = Hunt(jobs.basic(fault))
    if start.is_fuse_blown and not current.setup.is_fuse_blown { continue }
    current.play(:arrange(start))
    follow_hints(edit current)
  }
}

test "step by step too, the hints find every fault within three checks" {
  for fault in faults.Level.basic.suspects() {
    var current = Hunt(jobs.basic(fault))
    follow_hints(edit current)
    expect current.notebook.checks().size <= 3
  }
}
