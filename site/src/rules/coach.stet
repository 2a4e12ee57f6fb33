// Chooses a good check to make next. The coach is given the suspects and the setup, both of which
// the trainee could know, and never the hidden fault.
import ../circuit/faults { Fault }
import ../circuit/readings { Check, Method, Outcome, agree, outcome_of }
import ../circuit/setup { Setup, all_off, all_on }
import ../circuit/wiring { Connector, Switch }
import ./steps

// `most_left` is how many suspects the check leaves at worst. `total_left` adds up what it would
// leave for each suspect, which breaks ties in favor of the best average.
pub data Suggestion { check: Check, most_left: Int, total_left: Int }

// One thing that a check might show, and how many suspects that would leave.
pub data Branch { outcome: Outcome, left: Int }

pub fn suggest(suspects: [Fault], setup: Setup) -> Suggestion? {
  claim if result is some(suggestion) { is_sound(suggestion, suspects) }
  claim if result is some(suggestion) { not suggestion.is_out_of_reach(setup) }

  suggestions = checks_to_try(suspects, setup).filter_map(check => weigh(check, suspects))
  suggestions.min_by(suggestion => (suggestion.most_left, suggestion.total_left))
}

// Whichever suspect is the true fault, the suggestion crosses something off, doesn't blow the fuse,
// and doesn't put the ohmmeter across a voltage.
pub spec fn is_sound(suggestion: Suggestion, suspects: [Fault]) -> Bool {
  every truth in suspects {
    shown = outcome_of(truth, suggestion.check)
    left = suspects.count(suspect => agree(outcome_of(suspect, suggestion.check), shown))
    shown != :fuse_blew and shown != :powered and left <= suggestion.most_left < suspects.size
  }
}

// Whether the check counts on a blown fuse, though the bench has a good one.
pub fn Suggestion.is_out_of_reach(self, bench: Setup) -> Bool {
  @check.setup.is_fuse_blown and not bench.is_fuse_blown
}

pub fn branches(check: Check, suspects: [Fault]) -> List<Branch> {
  outcomes = suspects.map(suspect => outcome_of(suspect, check))
  var found = List<Branch>()
  for outcome in outcomes {
    if found.any(branch => agree(branch.outcome, outcome)) { continue }
    found.push(Branch { outcome, left: outcomes.count(other => agree(other, outcome)) })
  }

  found
}

// This is none for a check that might blow the fuse, spoil an ohms reading, or tell nothing.
fn weigh(check: Check, suspects: [Fault]) -> Suggestion? {
  claim if result is some(suggestion) {
    is_sound(suggestion, suspects) and suggestion.check == check
  }

  outcomes = suspects.map(suspect => outcome_of(suspect, check))
  if outcomes.has(:fuse_blew) or outcomes.has(:powered) { return none }
  lefts = outcomes.map(shown => Int(outcomes.count(other => agree(other, shown))))
  most_left = try lefts.max()
  if most_left >= suspects.size { return none }
  Suggestion { check, most_left, total_left: lefts.sum() }
}

// The checks that a mechanic would think of. The earliest wins a tie, so those that need no
// switching or unplugging come first.
fn checks_to_try(suspects: [Fault], current: Setup) -> List<Check> {
  claim every check in result { current.is_fuse_blown or not check.setup.is_fuse_blown }

  var checks = List<Check>()
  methods = Set.of([Method.look] + suspects.flat_map(methods_for))
  for setup in Set.of([current] + usual_setups()) {
    // He sees the lamps at each step, and they might leave the meter nothing to tell.
    if first_telling_bench(suspects, current, setup) is some(bench) {
      checks.push(Check { setup: bench, method: :look })
      continue
    }

    is_powered = not setup.is_fuse_blown and setup.switches_on.has(true)
    for method in methods {
      if is_powered and method is :meter(:ohms, _, _) { continue }
      checks.push(Check { setup, method })
    }
  }

  checks
}

// The first bench on the way to `wanted` whose lamps would safely tell some suspects apart.
fn first_telling_bench(suspects: [Fault], current: Setup, wanted: Setup) -> Setup? {
  var bench = current
  for change in steps.changes_between(current, wanted) {
    bench = change.applied_to(bench)
    look = Check { setup: bench, method: :look }
    sights = suspects.map(suspect => outcome_of(suspect, look))
    if Set.of(sights).size > 1 and not sights.has(:fuse_blew) { return bench }
  }

  none
}

fn usual_setups() -> List<Setup> {
  claim every setup in result { not setup.is_fuse_blown }

  [all_on, all_off]
    + Switch.all.map(switch => all_off.flipping(switch))
    + Connector.all.map(connector => all_off.toggling(connector))
}

fn methods_for(suspect: Fault) -> List<Method> {
  part = match suspect {
    :broken(part) => part
    :corroded(ground) => ground.part
    :corroded_feed(feed) => feed.part
    :shorted(run) => return [:meter(:ohms, run.point, :frame)]
    :touching(pair) => return [:meter(:ohms, pair.from, pair.to)]
  }

  [
    :meter(:volts, part.from, :battery_minus),
    :meter(:volts, part.to, :battery_minus),
    :meter(:ohms, part.from, part.to),
  ]
}
