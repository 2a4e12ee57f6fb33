// How checks and their outcomes are put into words.
import ./circuit/readings { Glow, Method, Outcome, Reading, sound_lamps }
import ./circuit/setup { Setup }
import ./circuit/wiring { Bulb, Connector, Point, Switch }
import ./rules/steps { Step }

pub fn reading_text(reading: Reading) -> Text { outcome_text(reading.outcome, reading.check.setup) }

pub fn outcome_text(outcome: Outcome, bench: Setup) -> Text {
  match outcome {
    :lamps(_) => lamps_text(outcome, sound_lamps(bench))
    :fuse_blew => "The fuse blows"
    :centivolts(centivolts) => "{(F64(centivolts) / 100.0).to_fixed(2)} V"
    :deciohms(deciohms) => "{(F64(deciohms) / 10.0).to_fixed(1)} Ω"
    :open => "OL"
    :powered => "LIVE"
  }
}

pub fn method_text(method: Method) -> Text {
  match method {
    :look => "A look at the lamps"
    :meter(_, red, black) => "{red.label} → {black.label}"
  }
}

pub fn setup_text(setup: Setup) -> Text {
  on = Switch.all.filter(switch => setup.is_on(switch)).map(switch => Text(switch.label))
  pulled = Connector.all.filter(connector => not setup.is_plugged(connector))
  var phrases = List<Text>()
  phrases.push(match on.size {
    0 => "all switches off"
    3 => "all switches on"
    else => "{listed(on)} on"
  })

  if not pulled.is_empty() {
    phrases.push("{listed(pulled.map(connector => Text(connector.label)))} unplugged")
  }

  if setup.is_fuse_blown { phrases.push("fuse blown") }
  in_sentence_case(phrases.join(", "))
}

// A test point's name is kept apart from the other words, so that it can be picked out.
pub type Words = text(Text) | point(Point)
pub type Sentence = List<Words>

// A step reads as in "Plug", "the trailer", " back in.".
data Phrase { verb: Text, thing: Text, ending: Sentence }

fn Phrase.new(verb: Str, thing: Str, ending: [Words]) -> Phrase { Phrase { verb, thing, ending } }

// Steps of one kind that come together share a sentence.
pub fn step_sentences(steps: [Step]) -> List<Sentence> {
  phrases = steps.map(phrase_for)
  phrases.chunks_by(phrase => (phrase.verb, phrase.ending)).map(alike => {
    things = alike.map(phrase => phrase.thing)
    named = if things == Switch.all.map(switch_name) { "all the switches" } else { listed(things) }
    [Words.text(in_sentence_case("{alike[0].verb} {named}"))] + alike[0].ending
  })
}

fn phrase_for(step: Step) -> Phrase {
  match step {
    :change(:turn_off(switch)) => Phrase("Turn", switch_name(switch), [:text(" off.")])
    :change(:turn_on(switch)) => Phrase("Turn", switch_name(switch), [:text(" on.")])
    :change(:unplug(which)) => Phrase("Unplug", "the {which.label}", [:text(".")])
    :change(:plug_in(which)) => Phrase("Plug", "the {which.label}", [:text(" back in.")])
    :change(:replace_fuse) => Phrase("Replace", "the fuse", [:text(".")])
    :turn_dial(mode) => Phrase("Turn", "the dial", [:text(" to {mode.name}.")])
    :move_black(to) => Phrase("Move", "the black probe", [:text(" to "), :point(to), :text(".")])
    :take_reading(mode, red, black) => Phrase("Read", mode.name, [
      :text(" with red on "),
      :point(red),
      :text(" and black on "),
      :point(black),
      :text("."),
    ])
    :watch_lamps => Phrase("Watch", "the lamps", [:text(".")])
  }
}

// This reads as in "the left turn switch".
pub fn switches_on_text(setup: Setup) -> Text {
  listed(Switch.all.filter(switch => setup.is_on(switch)).map(switch_name)).lower_ascii()
}

fn switch_name(switch: Switch) -> Text { "the {switch.label} switch" }

// The ways in which a bulb can differ from a sound trailer's.
table Symptom  | should_be: Glow | glow: Glow | word: Str {
  dead         | :bright         | :dark      | "dead"
  dim          | :bright         | :dim       | "dim"
  stray_dim    | :dark           | :dim       | "dim"
  stray_bright | :dark           | :bright    | "bright"
}

fn lamps_text(lamps: Outcome, sound: Outcome) -> Text {
  phrases = Symptom.all.filter_map(symptom => symptom_text(symptom, lamps, sound))
  if phrases.is_empty() { return "Every bulb as it should be" }
  in_sentence_case(phrases.join(", "))
}

// This is none if no bulb has the symptom.
fn symptom_text(symptom: Symptom, lamps: Outcome, sound: Outcome) -> Text? {
  names = Bulb.all
    .filter(bulb => sound.glow(bulb) == symptom.should_be and lamps.glow(bulb) == symptom.glow)
    .map(bulb => Text(bulb.label))
  if names.is_empty() { return none }
  is_every = names.size == Bulb.all.size
  phrase = "{if is_every { "every bulb" } else { listed(names) }} {symptom.word}"
  if symptom.should_be == :bright { return phrase }
  "{phrase} when {if is_every or names.size == 1 { "it" } else { "they" }} should be off"
}

// Joins names as in "a, b and c".
fn listed(names: [Text]) -> Text {
  last = names.size - 1
  if last == 0 { names[0] } else { "{names[..last].join(", ")} and {names[last]}" }
}

fn in_sentence_case(text: Str) -> Text { text[..1].upper_ascii() + text[1..].lower_ascii() }
