test "Basic has 50 suspects, and Advanced has those and 28 more, each with its own name" {
  (basic, advanced) = (Level.basic.suspects(), Level.advanced.suspects())
  expect basic.size == 50 and advanced[..50] == basic
  expect Kind.all.map(kind => of_kind(kind).size) == [35, 7, 8, 23, 5]
  expect advanced.size == 78 and Set.of(advanced.map(fault => fault.label())).size == 78
}

test "every part but a bulb can corrode, as a feed or as a ground" {
  corroding = Feed.all.map(feed => feed.part) + Ground.all.map(ground => ground.part)
  expect corroding == Part.all.filter(part => not part.label.ends_with("bulb"))
}

test "corroded feeds and touching wires are named for their parts and wires" {
  expect Fault.corroded_feed(:left_turn_pin).label() == "Corroded left yellow lamp pin"
  expect of_kind(:touching).map(fault => fault.label()) == [
    "Green and brown harness wires touching",
    "Green and yellow harness wires touching",
    "Brown and yellow harness wires touching",
    "Right pigtails touching",
    "Left pigtails touching",
  ]
}
