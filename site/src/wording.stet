// How checks and their outcomes are put into words.
import ./circuit/readings { Glow, Method, Outcome }
import ./circuit/setup { Setup }
import ./circuit/wiring { Bulb, Connector, Switch }

pub fn outcome_text(outcome: Outcome) -> Text {
  match outcome {
    :lamps(_) => lamps_text(outcome)
    :fuse_blew => "The fuse blows"
    :centivolts(centivolts) => "{(F64(centivolts) / 100.0).to_fixed(2)} V"
    :deciohms(deciohms) => "{(F64(deciohms) / 10.0).to_fixed(1)} Ω"
    :open => "OL"
    :powered => "LIVE"
  }
}

pub fn method_text(method: Method) -> Text {
  match method {
    :look => "A look at the lamps"
    :meter(_, red, black) => "{red.label} → {black.label}"
  }
}

pub fn setup_text(setup: Setup) -> Text {
  on = Switch.all.filter(switch => setup.is_on(switch)).map(switch => Text(switch.label))
  pulled = Connector.all.filter(connector => not setup.is_plugged(connector))
  var phrases = List<Text>()
  phrases.push(match on.size {
    0 => "all switches off"
    3 => "all switches on"
    else => "{listed(on)} on"
  })

  if not pulled.is_empty() {
    phrases.push("{listed(pulled.map(connector => Text(connector.label)))} unplugged")
  }

  if setup.is_fuse_blown { phrases.push("fuse blown") }
  in_sentence_case(phrases.join(", "))
}

fn lamps_text(lamps: Outcome) -> Text {
  var phrases = List<Text>()
  for (glow, word) in [(Glow.dark, "dead"), (Glow.dim, "dim")] {
    bulbs = Bulb.all.filter(bulb => lamps.glow(bulb) == glow).map(bulb => Text(bulb.label))
    if bulbs.size == Bulb.all.size { return "Every bulb {word}" }
    if not bulbs.is_empty() { phrases.push("{listed(bulbs)} {word}") }
  }

  if phrases.is_empty() { "Every bulb bright" } else { in_sentence_case(phrases.join(", ")) }
}

// Joins names as in "a, b and c".
fn listed(names: [Text]) -> Text {
  last = names.size - 1
  if last == 0 { names[0] } else { "{names[..last].join(", ")} and {names[last]}" }
}

fn in_sentence_case(text: Str) -> Text { text[..1].upper_ascii() + text[1..].lower_ascii() }
