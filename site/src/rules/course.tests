import ../circuit/readings { Check, outcome_of }
import ../circuit/setup { all_on }
import ../circuit/wiring { Bulb }

test "Basic has 50 suspects, and Advanced has those and 28 more, each with its own name" {
  (basic, advanced) = (Course.basic.suspects(), Course.advanced.suspects())
  expect basic.size == 50 and advanced[..50] == basic
  expect Kind.all.map(kind => faults.of_kind(kind).size) == [35, 7, 8, 23, 5]
  expect advanced.size == 78 and Set.of(advanced.map(fault => fault.label())).size == 78
}

test "every Basic fault leaves some lamp dim or dead" {
  for fault in Course.basic.suspects() {
    lamps = outcome_of(fault, Check { setup: all_on, method: :look })
    expect Bulb.all.any(bulb => lamps.glow(bulb) != :bright)
  }
}
