import json
import test_tabs { BrowserTab, css, open_tab }
import ../circuit/wiring { Connector, Point, Switch }
import ../clicks { Click, make }
import ../page_helpers {
  answer, display, marked, open_job, open_trailer, outcomes, par_line, probes, slot_of,
}
import ../rules/course { Course }
import ../rules/progress { Progress }
import ../rules/hunt { Hunt }
import ../rules/jobs { Job }
import ../wording

with test_tabs

fn ask(tab: BrowserTab) {
  tab.click("Hint")
  tab.click("Suggest a check")
}

fn words(tab: BrowserTab) -> Text { tab.texts(css(".suggestion li")).join(" ") }

fn saved_hunt(tab: BrowserTab) -> Hunt {
  course = if tab.attribute("Basic", "aria-pressed") == "true" {
    Course.basic
  } else {
    Course.advanced
  }

  json.decode<Progress>(tab.stored(:local, slot_of(course)) else `{}`).current_hunt()
}

fn suspects_left(tab: BrowserTab) -> Int { saved_hunt(tab).notebook.suspects.size }

fn is_fuse_good(tab: BrowserTab) -> Bool { tab.is_visible("10 A fuse") }

// Does just what the suggestion says, in its order, and knows nothing else about the check.
// That always costs one check.
fn follow_by_hand(tab: BrowserTab) {
  checks = outcomes(tab).size
  for sentence in tab.texts(css(".suggestion li")) { obey(tab, sentence.cut('.').0) }
  expect outcomes(tab).size == checks + 1
}

fn obey(tab: BrowserTab, sentence: Str) {
  switches = Switch.all.map(switch => Text(switch.label))
  connectors = Connector.all.map(connector => Text(connector.label))
  verb = sentence.cut(' ').0
  match verb {
    "Turn" if sentence.contains("the dial") => {
      dial = if after(sentence, "the dial to ") == "ohms" { "Ohms" } else { "Volts" }
      expect tab.attribute(dial, "aria-pressed") == "false"
      tab.click(dial)
    }
    "Turn" => {
      names = if sentence.contains("all the") { switches } else { named_in(sentence, switches) }
      for name in names { work(tab, "{name} switch", sentence.ends_with(" on")) }
    }
    "Plug" | "Unplug" => {
      for name in named_in(sentence, connectors) { work(tab, "{name} connector", verb == "Plug") }
    }
    "Replace" => {
      tab.click("Replace the blown fuse")
      expect is_fuse_good(tab)
    }
    "Move" => tab.right_click(after(sentence, "the black probe to "))
    "Read" => {
      (red, black) = after(sentence, " with red on ").cut_text(" and black on ")
      if tab.attribute(css(".lead-red"), "aria-pressed") == "false" { tab.click(css(".lead-red")) }
      tab.click(red)

      // That took the reading, so it's too late to turn the dial or to move the black probe.
      dial = if sentence.starts_with("Read ohms") { "Ohms" } else { "Volts" }
      expect tab.attribute(dial, "aria-pressed") == "true"
      expect probes(tab) == [red, black else panic("the sentence isn't understood")]
    }
    "Watch" => {}
    else => panic("the sentence isn't understood")
  }
}

// He's never told to do what's already done, or what blows the fuse.
fn work(tab: BrowserTab, control: Str, is_closing: Bool) {
  was_fuse_good = is_fuse_good(tab)
  tab.click(control)
  expect tab.attribute(control, "aria-pressed") == "{is_closing}"
  expect is_fuse_good(tab) == was_fuse_good
}

// These come in the sentence's order.
fn named_in(sentence: Str, names: [Text]) -> List<Text> {
  lower = sentence.lower_ascii()
  named = names.filter(name => lower.contains(name.lower_ascii()))
  named.sorted_by(name => lower.cut_text(name.lower_ascii()).0.size)
}

fn after(sentence: Str, mark: Str) -> Text {
  sentence.cut_text(mark).1 else panic("the sentence isn't understood")
}

test "a hint marks the suspects that fit the readings so far" {
  tab = open_tab("/")
  tab.click("Left pigtail, yellow")
  tab.click("Plug, yellow")
  expect marked(tab, "suspect") == []
  tab.click("Hint")
  expect tab.is_visible("3 suspects fit your readings")
  expect marked(tab, "suspect")
    == ["Broken front yellow wire", "Broken rear yellow wire", "Broken left yellow lamp pin"]
}

test "with one suspect left, the hint is to name it" {
  tab = open_tab("/")
  tab.click("Junction, yellow")
  tab.click("Left harness end, yellow")
  tab.click("Hint")
  expect tab.is_visible("One suspect fits your readings")
  expect marked(tab, "suspect") == ["Broken rear yellow wire"]
  tab.click("Hide the hint")
  expect marked(tab, "suspect") == []
}

test "a suggested check holds still until it's been made" {
  tab = open_tab("/")
  ask(tab)
  tab.click("Left turn switch")
  tab.click("Ohms")
  tab.right_click("Frame")
  expect tab.texts(css(".suggestion li")) == [
    "Turn the left turn switch on.",
    "Turn the dial to volts.",
    "Move the black probe to Battery −.",
    "Read volts with red on Junction, yellow and black on Battery −.",
  ]
  expect tab.texts(css(".coach .setup")) == ["All switches on:"]
  expect tab.texts(css(".branches li"))
    == ["About 0.10 V would fit 3 of them.", "About 12.51 V would fit 4 of them."]
  expect tab.attribute(css(".target.red"), "cx") == "620"
  tab.click("Do it for me")
  expect display(tab) == "12.51 V"
  expect tab.count(css(".suggestion")) == 0 and tab.is_enabled("Hint")
}

test "a suggestion says to plug the trailer back in" {
  tab = open_trailer(:basic, 1)
  tab.click("Trailer connector")
  ask(tab)
  expect words(tab).starts_with("Plug the trailer back in. Read volts")
  follow_by_hand(tab)
  expect probes(tab) == ["Junction, yellow", "Battery −"]
  expect display(tab) == "12.51 V" and suspects_left(tab) == 4
}

test "the steps follow the bench, while the check holds still" {
  check = "Read volts with red on Junction, yellow and black on Battery −."
  tab = open_trailer(:basic, 1)
  ask(tab)
  expect words(tab) == check
  tab.click("Trailer connector")
  tab.click("Left lamp connector")
  expect words(tab) == "Plug the trailer and the left lamp back in. {check}"
  tab.click("Trailer connector")
  expect words(tab) == "Plug the left lamp back in. {check}"
}

test "a suggestion says to plug a lamp back in" {
  tab = open_trailer(:basic, 2)
  tab.click("Left lamp connector")
  ask(tab)
  expect words(tab).starts_with("Plug the left lamp back in. Read volts")
  follow_by_hand(tab)
  expect probes(tab) == ["Left ground lug", "Battery −"]
  expect display(tab) == "5.69 V" and suspects_left(tab) == 1
}

test "a lamp that the check doesn't need stays unplugged" {
  tab = open_trailer(:basic, 2)
  tab.click("Right lamp connector")
  ask(tab)
  expect tab.has_text(css(".coach"), "All switches on, right lamp unplugged")
  expect not words(tab).contains("back in")
  follow_by_hand(tab)
  expect tab.attribute("Right lamp connector", "aria-pressed") == "false"
  expect probes(tab) == ["Left ground lug", "Battery −"]
  expect display(tab) == "5.69 V" and suspects_left(tab) == 1
}

test "a suggestion that needs a new fuse says so, and doesn't blow it" {
  tab = open_trailer(:basic, 3)
  ask(tab)
  expect tab.texts(css(".suggestion li")) == [
    "Turn all the switches off.",
    "Replace the fuse.",
    "Turn the dial to ohms.",
    "Move the black probe to Frame.",
    "Read ohms with red on Junction, brown and black on Frame.",
  ]
  tab.click("Do it for me")
  expect tab.is_visible("10 A fuse") and display(tab) == "0.1 Ω"
}

test "the fuse is replaced once the rest of the bench is ready" {
  tab = open_trailer(:basic, 3)
  tab.click("Right lamp connector")
  ask(tab)
  expect words(tab)
    .starts_with("Turn all the switches off. Plug the right lamp back in. Replace the fuse.")
  follow_by_hand(tab)
  expect probes(tab) == ["Junction, brown", "Frame"]
  expect display(tab) == "0.1 Ω" and is_fuse_good(tab) and suspects_left(tab) == 3
}

test "the switches go off before a short is plugged back in" {
  tab = open_trailer(:basic, 3)
  for target in ["Trailer connector", "Replace the blown fuse"] { tab.click(target) }
  ask(tab)
  expect words(tab).starts_with("Turn all the switches off. Plug the trailer back in.")
  follow_by_hand(tab)
  expect display(tab) == "0.1 Ω" and is_fuse_good(tab) and suspects_left(tab) == 3
}

test "a check that counted on a blown fuse gives way once a new one holds" {
  tab = open_trailer(:basic, 3)
  tab.click("Trailer connector")
  ask(tab)
  always(
    () => tab.has_text(css(".coach"), "fuse blown") != is_fuse_good(tab),
    () => tab.click("Replace the blown fuse"),
  )

  renewed = tab.texts(css(".coach"))
  tab.click("Do it for me")
  expect is_fuse_good(tab)
  expect display(tab) == "0.1 Ω" and suspects_left(tab) == 3

  asked_later = open_trailer(:basic, 3)
  for target in ["Trailer connector", "Replace the blown fuse"] { asked_later.click(target) }
  ask(asked_later)
  expect renewed == asked_later.texts(css(".coach"))
}

test "a fuse that blows at once changes no check, and the check that takes over holds still" {
  tab = open_trailer(:basic, 3)
  tab.click("Trailer connector")
  ask(tab)
  for target in ["Trailer connector", "Replace the blown fuse"] { tab.click(target) }
  expect words(tab).starts_with("Unplug the trailer.") and not words(tab).contains("fuse")

  // It makes no difference which tab he changes the bench in.
  other = open_tab("/")
  for target in ["Trailer connector", "Replace the blown fuse"] { other.click(target) }
  expect words(tab).starts_with("Turn all the switches off. Plug the trailer back in.")
  for switch in Switch.all { tab.click("{switch.label} switch") }
  expect words(tab).starts_with("Plug the trailer back in.")

  // The first check doesn't come back when the fuse blows again.
  for switch in Switch.all { tab.click("{switch.label} switch") }
  for _ in 0..2 { tab.click("Trailer connector") }
  expect words(tab)
    .starts_with("Turn all the switches off. Plug the trailer back in. Replace the fuse.")
}

test "the black probe is moved before the red one touches down and takes the reading" {
  check = "Read volts with red on Junction, yellow and black on Battery −."
  tab = open_trailer(:basic, 1)
  ask(tab)
  tab.right_click("Battery +")
  expect words(tab) == "Move the black probe to Battery −. {check}"
  tab.right_click("Battery −")
  expect words(tab) == check
  tab.click("Junction, yellow")
  expect outcomes(tab) == ["12.51 V"]
}

test "a suggestion says to turn the dial, after the bench's steps and before the black probe" {
  tab = open_trailer(:advanced, 2)
  ask(tab)
  expect tab.texts(css(".suggestion li")) == [
    "Turn the tail switch off.",
    "Unplug the left lamp.",
    "Turn the dial to ohms.",
    "Move the black probe to Junction, yellow.",
    "Read ohms with red on Junction, brown and black on Junction, yellow.",
  ]
  for target in ["Tail switch", "Left lamp connector", "Ohms"] { tab.click(target) }
  tab.right_click("Junction, yellow")
  tab.click("Junction, brown")
  expect outcomes(tab) == ["OL"]
  answer(tab, "Wires touching", "Left pigtails touching")
  expect tab.is_visible("Found and proved") and par_line(tab)[1] == "On par"
}

test "the meter's steps go as they're done, and \"Do it for me\" takes the rest as one check" {
  tab = open_trailer(:advanced, 2)
  ask(tab)
  tab.right_click("Junction, yellow")
  bench = "Turn the tail switch off. Unplug the left lamp."
  check = "Read ohms with red on Junction, brown and black on Junction, yellow."
  expect words(tab) == "{bench} Turn the dial to ohms. {check}"
  expect tab.texts(css(".suggestion b")) == ["Junction, brown", "Junction, yellow"]
  make(tab, [:turn_to(:ohms), :pick_up_black])
  expect words(tab) == "{bench} {check}"
  tab.click("Do it for me")
  expect outcomes(tab) == ["OL"] and probes(tab) == ["Junction, brown", "Junction, yellow"]
  expect tab.texts(css(".notebook .method")) == ["Junction, brown → Junction, yellow"]
  expect tab.attribute(css(".lead-red"), "aria-pressed") == "true"
}

test "the dial's step shows only while the dial is wrong" {
  check = "Read volts with red on Left ground lug and black on Battery −."
  tab = open_trailer(:basic, 2)
  ask(tab)
  listed = tab.texts(css(".branches li"))
  expect words(tab) == check
  tab.click("Ohms")
  expect words(tab) == "Turn the dial to volts. {check}"
  expect tab.texts(css(".branches li")) == listed
  tab.click("Volts")
  expect words(tab) == check
  tab.click("Ohms")
  tab.click("Do it for me")
  expect outcomes(tab) == ["5.69 V"]
}

// The switch feed is live with every switch off, so an ohmmeter is no use across a switch.
test "a suggestion doesn't put the ohmmeter across a live switch" {
  tab = open_job(jobs.basic(:broken(:right_switch)))
  tab.click("Plug, green")
  for switch in Switch.all { tab.click("{switch.label} switch") }
  ask(tab)
  follow_by_hand(tab)
  expect display(tab) != "LIVE"
  expect suspects_left(tab) == 1
}

// Seven of the suspects are on the right turn's own wire, and all the lamps share the other six.
test "a suggestion may be to try another switch, and lists what the lamps would show" {
  tab = open_job(jobs.advanced(:broken(:green_pin), :right_turn))
  tab.click("Right turn switch")
  ask(tab)
  for dial in ["Ohms", "Volts"] {
    tab.click(dial)
    expect words(tab) == "Turn the right turn switch and the tail switch on. Watch the lamps."
  }

  expect tab.texts(css(".branches li")) == [
    "Right turn, right tail and left tail dead would fit 6 of them.",
    "Right turn dead would fit 7 of them.",
  ]
  tab.click("Do it for me")
  expect outcomes(tab) == ["Right turn dead"] and suspects_left(tab) == 7
}

// Seven clicks are enough to get any setup.
type Clicks = List<Click> where it.size <= 7

// "About" allows half a volt or one ohm.
fn is_about(shown: Str, listed: Str) -> Bool {
  ((number, unit), (listed_number, listed_unit)) = (shown.cut(' '), listed.cut(' '))
  (some(a), some(b)) = (number.to_float(), listed_number.to_float()) else return shown == listed
  unit == listed_unit and (a - b).abs() <= if unit == "V" { 0.5 } else { 1.0 }
}

test "on any bench, a suggestion's words lead to an outcome that it lists, and narrow the search" (
  course: Course,
  pick: u8,
  before_asking: Clicks,
  after_asking: Clicks,
) {
  set_time_limit(120s)
  choices = jobs.of_course(course)
  expect_good_advice(choices[pick % choices.size], before_asking, after_asking)
}

// Basic's second trailer starts with a reading of volts, and Advanced's with one of ohms.
test "however the meter is set, a suggestion's words cost one check" {
  tab = open_trailer(each(Course.all), 2)
  ask(tab)
  for one in [Click.move_black(:frame), :turn_to(:ohms), :pick_up_black] {
    if each(false, true) { make(tab, [one]) }
  }

  suspects = suspects_left(tab)
  follow_by_hand(tab)
  expect suspects_left(tab) < suspects
}

test "the words hold good on benches where they've gone wrong before" {
  set_time_limit(120s)
  expect_good_advice(jobs.basic(:broken(:positive_cable)), [], [:toggle(:trailer)])
  expect_good_advice(jobs.basic(:corroded(:negative_cable)), [], [:move_black(:right_lug)])
  expect_good_advice(
    jobs.basic(:shorted(:left_brown_pigtail)),
    [:flip(:tail)],
    [:toggle(:trailer), :replace_fuse],
  )
}

// Follows one suggestion after another by hand, until the fault is found.
fn expect_good_advice(job: Job, before_asking: [Click], after_asking: [Click]) {
  tab = open_job(job)
  make(tab, before_asking)
  while suspects_left(tab) > 1 {
    suspects = suspects_left(tab)
    ask(tab)
    make(tab, after_asking)
    if suspects_left(tab) < suspects { continue }

    listed = tab.texts(css(".branches b"))
    is_look = words(tab).ends_with("Watch the lamps.")
    follow_by_hand(tab)
    saved = saved_hunt(tab)
    shown = if is_look { wording.outcome_text(saved.lamps(), saved.setup) } else { display(tab) }
    expect listed.any(outcome => is_about(shown, outcome))
    expect suspects_left(tab) < suspects
  }
}

test "\"Do it for me\" leaves the bench, the meter and the notebook as following the words does" {
  job = jobs.numbered(each(Course.all), each(1..=3))
  pulled = each(Connector.all)
  then = each(Click.flip(:tail), :toggle(:trailer), :toggle(:left_lamp), :replace_fuse)
  (by_hand, helped) = (open_job(job), open_job(job, browser: "other"))
  for tab in [by_hand, helped] {
    make(tab, [:toggle(pulled)])
    ask(tab)
    make(tab, [then])
  }

  if not helped.is_visible("Do it for me") { return }
  follow_by_hand(by_hand)
  helped.click("Do it for me")
  expect saved_hunt(helped) == saved_hunt(by_hand)
  expect helped.texts(css(".meter")) == by_hand.texts(css(".meter"))
  pressed = css(".meter [aria-pressed=true]")
  expect helped.texts(pressed) == by_hand.texts(pressed)
}
