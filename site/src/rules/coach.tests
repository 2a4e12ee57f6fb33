import ../circuit/faults
import ../circuit/setup { every_setup }
import ../fingerprints { fingerprint }
import ../wording
import ./hunt { Hunt }
import ./jobs

test "the first hint for a dead turn lamp is halfway along its wire" {
  suspects = Hunt(jobs.basic(:broken(:left_switch))).notebook.suspects
  hint = best_hint(suspects, all_on) else panic("there's no hint")
  expect hint.check
    == Check { setup: all_on, method: :meter(:volts, :junction_left, :battery_minus) }
  expect hint.most_left == 4
  expect branches(hint.check, suspects).map(branch => branch.left) == [3, 4]
}

test "there's no hint once one suspect is left" {
  expect best_hint([:broken(:strap)], all_on) is none
  expect best_hint([], all_on) is none
}

test "following the hints finds every fault within three checks" {
  for fault in faults.Level.basic.suspects() {
    notebook = hunt.coached(jobs.basic(fault))
    expect notebook.suspects == [fault]
    expect notebook.entries.size <= 1 + 3
  }
}

// The complaint is always the first reading, so any list of suspects is part of one of these.
fn groups_by_complaint() -> Set<List<Fault>> {
  Set.of(faults.Level.basic.suspects().map(fault => Hunt(jobs.basic(fault)).notebook.suspects))
}

test "every list of two or more suspects has a hint, whose branches foretell what's left" {
  set_time_limit(120s)
  for group in groups_by_complaint() {
    for subset in 0..1 << group.size {
      var suspects = List<Fault>()
      for i, fault in group {
        if (subset >> i) & 1 == 1 { suspects.push(fault) }
      }

      if suspects.size >= 2 { expect_true_branches(suspects) }
    }
  }
}

fn expect_true_branches(suspects: [Fault]) {
  hint = best_hint(suspects, all_on) else panic("there's no hint")
  foretold = branches(hint.check, suspects)
  for truth in suspects {
    shown = outcome_of(truth, hint.check)
    left = suspects.count(suspect => agree(outcome_of(suspect, hint.check), shown))
    expect foretold.filter(branch => agree(branch.outcome, shown)).map(branch => branch.left)
      == [left]
  }
}

test "on every bench, each complaint gets the hint that it always has" {
  set_time_limit(120s)
  var lines = List<Text>()
  for group in groups_by_complaint() {
    for bench in every_setup() {
      check = best_hint(group, bench)?.check else continue
      mode = if check.method is :meter(dial, _, _) { dial.name } else { "" }
      lines.push("{wording.setup_text(check.setup)}: {wording.method_text(check.method)} {mode}")
    }
  }

  expect fingerprint(lines) == "1b729fae4d058edb"
}
