import ./circuit/model { Model }
import ./circuit/setup { all_off, all_on, every_setup }
import ./rules/steps { Change }

test "meter readings have their units" {
  expect outcome_text(:centivolts(-1205), all_on) == "-12.05 V"
  expect outcome_text(:centivolts(0), all_on) == "0.00 V"
  expect outcome_text(:deciohms(241), all_off) == "24.1 Ω"
}

test "only the bulbs that are wrong are named" {
  expect outcome_text(:lamps([:bright, :bright, :bright, :dark]), all_on) == "Left turn dead"
  expect outcome_text(:lamps([:dim, :dim, :dim, :dim]), all_on) == "Every bulb dim"
  expect outcome_text(:lamps([:dark, :dim, :dark, :dark]), all_on)
    == "Right turn, left tail and left turn dead, right tail dim"
}

test "a bulb that's switched off, unplugged or behind a blown fuse isn't called dead" {
  dark = Outcome.lamps([:dark, :dark, :dark, :dark])
  expect outcome_text(dark, all_off.flipping(:left_turn)) == "Left turn dead"
  expect outcome_text(dark, all_on.toggling(:left_lamp)) == "Right turn and right tail dead"
  for bench in [all_off, all_on.toggling(:trailer), Setup { ..all_on, is_fuse_blown: true }] {
    expect outcome_text(dark, bench) == "Every bulb as it should be"
  }
}

test "a bulb that glows when it should be off is said to, and how brightly" {
  expect outcome_text(:lamps([:dark, :bright, :bright, :bright]), all_off.flipping(:tail))
    == "Left turn bright when it should be off"
  expect outcome_text(:lamps([:dark, :dim, :dim, :dark]), all_off.flipping(:left_turn))
    == "Left turn dead, right tail and left tail dim when they should be off"
  expect outcome_text(:lamps([:dark, :dim, :dim, :dim]), all_off.flipping(:left_turn))
    == "Left turn dim, right tail and left tail dim when they should be off"
}

test "on any bench, the words name just the bulbs that differ, and no two sights share them" {
  var sights: List<List<Glow>> = [[]]
  for _ in Bulb.all {
    sights = sights.flat_map(sight => Glow.all.map(glow => sight + [glow]))
  }

  for bench in every_setup() {
    texts = sights.map(glows => outcome_text(:lamps(glows), bench).lower_ascii())
    expect Set.of(texts).size == 81
    sound = Model(none, bench).shows(:look)
    for i, text in texts {
      wrong = Bulb.all.filter(bulb => sights[i][Int(bulb)] != sound.glow(bulb))
      is_stray = wrong.any(bulb => sound.glow(bulb) == :dark)
      expect text.contains("should be off") == is_stray
      if text.starts_with("every bulb") and text != "every bulb as it should be" {
        expect wrong == Bulb.all
      } else {
        expect wrong == Bulb.all.filter(bulb => text.contains(bulb.label.lower_ascii()))
      }
    }
  }
}

test "a setup says what's on, what's unplugged and whether the fuse has gone" {
  expect setup_text(all_on) == "All switches on"
  expect setup_text(all_on.flipping(:tail).toggling(:left_lamp))
    == "Right turn and left turn on, left lamp unplugged"
  expect setup_text(Setup { ..all_off, is_fuse_blown: true }) == "All switches off, fuse blown"
}

// The sentences for these steps, with each point that's picked out in brackets.
fn said(steps: [Step]) -> List<Text> {
  step_sentences(steps).map(sentence => {
    pieces = sentence.map(words => match words {
      :text(text) => text
      :point(point) => "[{point.label}]"
    })

    pieces.join("")
  })
}

fn said_of(changes: [Change]) -> List<Text> { said(changes.map(change => Step.change(change))) }

test "steps keep their order, and those of one kind share a sentence" {
  expect said_of([]) == []
  expect said_of([:turn_off(:right_turn), :turn_off(:tail), :turn_on(:left_turn)])
    == ["Turn the right turn switch and the tail switch off.", "Turn the left turn switch on."]
  expect said_of([:unplug(:left_lamp), :plug_in(:trailer), :replace_fuse])
    == ["Unplug the left lamp.", "Plug the trailer back in.", "Replace the fuse."]
  expect said_of(Switch.all.map(switch => Change.turn_on(switch))) == ["Turn all the switches on."]
  expect said_of(Connector.all.map(connector => Change.plug_in(connector)))
    == ["Plug the trailer, the right lamp and the left lamp back in."]
}

test "the meter's steps and the lamps' each have a sentence, which picks out its points" {
  expect said([:change(:turn_off(:tail)), :turn_dial(:ohms), :move_black(:frame)])
    == ["Turn the tail switch off.", "Turn the dial to ohms.", "Move the black probe to [Frame]."]
  expect said([:take_reading(:volts, :tongue, :battery_minus)])
    == ["Read volts with red on [Tongue] and black on [Battery −]."]
  expect said([:watch_lamps]) == ["Watch the lamps."]
}
