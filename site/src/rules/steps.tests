import ../circuit/readings { agree }
import ../circuit/setup { all_on, every_setup, only_on }
import ../circuit/trailer { Trailer }
import ./coach
import ./course { Course }
import ./hunt { Hunt }
import ./jobs { Job }
import ../circuit/faults

test "with any fault, the steps from one safe setup to another get there and spare the fuse" {
  expect Set.of(every_setup()).size == 128
  for fault in faults.all() {
    safe = Set.of(every_setup().filter(one => not Trailer(fault, one).blows_fuse()))
    for start in safe {
      for wanted in safe {
        // No step blows a fuse, so there's no way to such a setup.
        if wanted.is_fuse_blown and not start.is_fuse_blown { continue }
        var bench = start
        for change in changes_between(start, wanted) {
          bench = change.applied_to(bench)
          expect safe.has(bench)
        }

        expect bench == wanted
      }
    }
  }
}

test "taking any step leaves the others as they were" {
  for bench in every_setup() {
    for wanted in every_setup() {
      changes = changes_between(bench, wanted)
      for taken in changes {
        expect changes_between(taken.applied_to(bench), wanted)
          == changes.filter(other => other != taken)
      }
    }
  }
}

test "the bench comes first, then a wrong dial or black probe, and then the check" {
  reading = Check { setup: all_on, method: :meter(:ohms, :tongue, :frame) }
  (bench, last) = (all_on.flipping(:tail), Step.take_reading(:ohms, :tongue, :frame))
  expect to_make(reading, bench, :volts, :tongue)
    == [:change(:turn_on(:tail)), :turn_dial(:ohms), :move_black(:frame), last]
  expect to_make(reading, all_on, :volts, :frame) == [:turn_dial(:ohms), last]
  expect to_make(reading, all_on, :ohms, :tongue) == [:move_black(:frame), last]
  expect to_make(reading, all_on, :ohms, :frame) == [last]
  expect to_make(Check { setup: all_on, method: :look }, bench, :ohms, :frame)
    == [:change(:turn_on(:tail)), :watch_lamps]
}

// Follows each suggestion step by step, until the fault is found. Each has to cost just one check,
// so nothing that's seen on the way may cross a suspect off.
fn follow_suggestions(edit current: Hunt) {
  while current.notebook.suspects.size > 1 {
    (suspects, written) = (copy current.notebook.suspects, current.notebook.entries.size)
    suggestion = current.suggestion() else panic("there's no suggestion")
    for step in current.steps_for(suggestion, :volts, :battery_minus) {
      :change(change) = step else continue
      next = change.applied_to(current.setup)
      current.play(:arrange(next))
      expect current.setup == next
    }

    expect current.setup == suggestion.check.setup
    if suggestion.check.method is :meter(mode, red, black) {
      current.play(:measure(mode, red, black))
    }

    expect current.notebook.entries[written..].map(entry => entry.reading.check)
      == [suggestion.check]
    shown = current.notebook.entries[written].reading.outcome
    expect coach.branches(suggestion.check, suspects).any(branch => agree(branch.outcome, shown))
    expect current.notebook.suspects.size < suspects.size
  }
}

fn follow_suggestions_from(start: Setup, job: Job) {
  var current = Hunt(job)
  if start.is_fuse_blown and not current.setup.is_fuse_blown { return }
  current.play(:arrange(start))
  follow_suggestions(edit current)
}

test "from any setup, each Basic suggestion gives a listed outcome and narrows the search" {
  set_time_limit(120s)
  job = each(jobs.of_course(:basic))
  for start in every_setup() { follow_suggestions_from(start, job) }
}

// Between them, the jobs start from every setup. slow/every_suggestion.sh tries each job from them
// all.
test "so does each Advanced suggestion, from a few setups for each job" {
  set_time_limit(120s)
  number = each(0..111)
  for turn in number * 7..(number + 1) * 7 {
    follow_suggestions_from(every_setup()[turn * 37 % 128], jobs.of_course(:advanced)[number])
  }
}

test "the lamps on the way to a suggested reading don't leave it with nothing to tell" {
  follow_suggestions_from(
    only_on(:right_turn),
    jobs.advanced(:corroded_feed(:green_pin), :right_turn),
  )
  lamps_pulled = all_on.toggling(:right_lamp).toggling(:left_lamp)
  follow_suggestions_from(lamps_pulled, jobs.advanced(:corroded(:strap), :tail))
}

test "step by step too, the suggestions take three checks at most in Basic, and six in Advanced" {
  set_time_limit(120s)
  (course, most_checks) = each((Course.basic, 3), (Course.advanced, 6))
  var current = Hunt(each(jobs.of_course(course)))
  follow_suggestions(edit current)
  expect current.notebook.checks().size <= most_checks
}
