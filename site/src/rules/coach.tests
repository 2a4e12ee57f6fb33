import ../circuit/setup { every_setup }
import ../fingerprints { fingerprint }
import ../wording
import ./course { Course }
import ./hunt { Hunt }
import ./jobs

test "the first suggestion for a dead turn lamp is halfway along its wire" {
  suspects = Hunt(jobs.basic(:broken(:left_switch))).notebook.suspects
  suggestion = suggest(suspects, all_on) else panic("there's no suggestion")
  expect suggestion.check
    == Check { setup: all_on, method: :meter(:volts, :junction_left, :battery_minus) }
  expect suggestion.most_left == 4
  expect branches(suggestion.check, suspects).map(branch => branch.left) == [3, 4]
}

test "there's no suggestion once one suspect is left" {
  expect suggest([:broken(:strap)], all_on) is none
  expect suggest([], all_on) is none
}

test "the suggestions find every Basic fault within three checks, and Advanced within six" {
  set_time_limit(120s)
  (course, most_checks) = each((Course.basic, 3), (Course.advanced, 6))
  job = each(jobs.of_course(course))
  notebook = hunt.coached(job)
  expect notebook.suspects == [job.fault]
  expect notebook.checks().size <= most_checks
  expect notebook.checks().all(entry => entry.has_narrowed())
}

// The complaint is always the first reading, so any list of suspects is part of one of these.
// Each comes with the bench that its trailers arrive on.
fn groups_by_complaint(course: Course) -> List<(List<Fault>, Setup)> {
  groups = Set.of(jobs.of_course(course).map(job => (Hunt(job).notebook.suspects, job.arrival)))
  groups.map(group => group)
}

// Every `stride`th way to choose two or more of the group, beginning with the whole of it.
fn subsets_of(group: [Fault], stride: Int) -> List<List<Fault>> {
  var subsets = List<List<Fault>>()
  for left_out in 0..1 << group.size by stride {
    var suspects = List<Fault>()
    for i, fault in group {
      if (left_out >> i) & 1 == 0 { suspects.push(fault) }
    }

    if suspects.size >= 2 { subsets.push(suspects) }
  }

  subsets
}

test "any two or more Basic suspects have a suggestion, whose branches foretell what's left" {
  set_time_limit(120s)
  for (group, arrival) in groups_by_complaint(:basic) {
    for suspects in subsets_of(group, 1) { expect_true_branches(suspects, arrival) }
  }
}

// A group of 13 has over 8,000 lists, so this takes a sample. slow/every_suggestion.sh has them
// all.
test "lists of Advanced suspects have such suggestions too, as does every pair" {
  set_time_limit(120s)
  (group, arrival) = each(groups_by_complaint(:advanced))
  for suspects in subsets_of(group, if group.size > 6 { 199 } else { 1 }) {
    expect_true_branches(suspects, arrival)
  }

  for i, one in group {
    for other in group[..i] { expect_true_branches([other, one], arrival) }
  }
}

fn expect_true_branches(suspects: [Fault], bench: Setup) {
  suggestion = suggest(suspects, bench) else panic("there's no suggestion")
  foretold = branches(suggestion.check, suspects)
  for truth in suspects {
    shown = outcome_of(truth, suggestion.check)
    left = suspects.count(suspect => agree(outcome_of(suspect, suggestion.check), shown))
    expect foretold.filter(branch => agree(branch.outcome, shown)).map(branch => branch.left)
      == [left]
  }
}

test "on every bench, each Basic complaint gets the suggestion that it always has" {
  set_time_limit(120s)
  var lines = List<Text>()
  for (group, _) in groups_by_complaint(:basic) {
    for bench in every_setup() {
      check = suggest(group, bench)?.check else continue
      mode = if check.method is :meter(dial, _, _) { dial.name } else { "" }
      lines.push("{wording.setup_text(check.setup)}: {wording.method_text(check.method)} {mode}")
    }
  }

  expect fingerprint(lines) == "1b729fae4d058edb"
}
