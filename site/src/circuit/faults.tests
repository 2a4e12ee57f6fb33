test "every part but a bulb can corrode, as a feed or as a ground" {
  corroding = Feed.all.map(feed => feed.part) + Ground.all.map(ground => ground.part)
  expect corroding == Part.all.filter(part => not part.label.ends_with("bulb"))
}

test "corroded feeds and touching wires are named for their parts and wires" {
  expect Fault.corroded_feed(:left_turn_pin).label() == "Corroded left yellow lamp pin"
  expect of_kind(:touching).map(fault => fault.label()) == [
    "Green and brown harness wires touching",
    "Green and yellow harness wires touching",
    "Brown and yellow harness wires touching",
    "Right pigtails touching",
    "Left pigtails touching",
  ]
}
