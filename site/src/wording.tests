import ./circuit/setup { all_off, all_on }

test "meter readings have their units" {
  expect outcome_text(:centivolts(-1205)) == "-12.05 V"
  expect outcome_text(:centivolts(0)) == "0.00 V"
  expect outcome_text(:deciohms(241)) == "24.1 Ω"
}

test "only the bulbs that are wrong are named" {
  expect outcome_text(:lamps([:bright, :bright, :bright, :dark])) == "Left turn dead"
  expect outcome_text(:lamps([:dim, :dim, :dim, :dim])) == "Every bulb dim"
  expect outcome_text(:lamps([:dark, :dim, :dark, :dark]))
    == "Right turn, left tail and left turn dead, right tail dim"
}

test "a setup says what's on, what's unplugged and whether the fuse has gone" {
  expect setup_text(all_on) == "All switches on"
  expect setup_text(all_on.flipping(:tail).toggling(:left_lamp))
    == "Right turn and left turn on, left lamp unplugged"
  expect setup_text(Setup { ..all_off, is_fuse_blown: true }) == "All switches off, fuse blown"
}

test "steps keep their order, and those of one kind share a sentence" {
  expect step_sentences([]) == []
  expect step_sentences([:turn_off(:right_turn), :turn_off(:tail), :turn_on(:left_turn)])
    == ["Turn the right turn switch and the tail switch off.", "Turn the left turn switch on."]
  expect step_sentences([:unplug(:left_lamp), :plug_in(:trailer), :replace_fuse])
    == ["Unplug the left lamp.", "Plug the trailer back in.", "Replace the fuse."]
  expect step_sentences(Switch.all.map(switch => Step.turn_on(switch)))
    == ["Turn all the switches on."]
  expect step_sentences(Connector.all.map(connector => Step.plug_in(connector)))
    == ["Plug the trailer, the right lamp and the left lamp back in."]
}
