import test_tabs { BrowserTab, css, open_tab, wait }
import ./circuit/faults { Pair }
import ./circuit/wiring { Bulb, Switch }
import ./page_helpers {
  answer, display, give_up, lamps, marked, open_job, open_trailer, outcomes, par_line, sample_jobs,
  verdict,
}
import ./rules/jobs

with test_tabs

test "an answer that the readings pin down is proved" {
  tab = open_tab("/")
  for point in ["Battery +", "Junction, yellow", "Plug, yellow", "Left harness end, yellow"] {
    tab.click(point)
  }

  expect marked(tab, "culprit") == []
  answer(tab, "Break", "Broken rear yellow wire")
  expect verdict(tab) == ["Found and proved", "Your readings left no other suspect."]
  expect tab.texts(css(".tally dd")) == ["4 checks", "2 of 4", "3 checks"]
  expect marked(tab, "culprit") == ["Broken rear yellow wire"]
}

test "a right guess is called lucky" {
  tab = open_tab("/")
  tab.click("Junction, yellow")
  answer(tab, "Break", "Broken rear yellow wire")
  expect verdict(tab) == ["Right, but lucky", "3 other suspects fit your readings just as well."]
}

test "a wrong answer is told what had ruled it out" {
  (kind, fault, reason) = each(
    ("Break", "Broken left turn switch", "Check 1 had already ruled that out."),
    ("Short", "Shorted yellow harness wire", "The complaint had already ruled that out."),
    ("Break", "Broken left turn bulb", "That fit your readings too, so you needed another check."),
  )

  tab = open_tab("/")
  tab.click("Junction, yellow")
  answer(tab, kind, fault)
  expect verdict(tab) == ["Missed", "You said “{fault}”. {reason}"]
  expect tab.texts(css("aside h2")) == ["Broken rear yellow wire"]
}

test "giving up reveals the fault" {
  tab = open_tab("/")
  give_up(tab)
  expect verdict(tab) == ["Gave up", "You had it down to 7 suspects."]
  expect tab.texts(css(".tally dd")) == ["0 checks", "0 of 0", "3 checks"]
}

// The second check is wasted, and is made with the tail lamps off.
fn finish_a_hunt() -> BrowserTab {
  tab = open_tab("/")
  for target in [
    "Junction, yellow",
    "Tail switch",
    "Plug, yellow",
    "Tail switch",
    "Left harness end, yellow",
  ] {
    tab.click(target)
  }

  answer(tab, "Break", "Broken rear yellow wire")
  tab
}

fn select_step(tab: BrowserTab, step: Int) {
  tab.click(css(".timeline li:nth-child({step + 1}) button"))
}

fn summary(tab: BrowserTab) -> Text { tab.texts(css(".board h3"))[0] }

test "the timeline shows the suspects shrinking, or failing to" {
  tab = finish_a_hunt()
  expect tab.texts(css(".change"))
    == ["50 → 7 suspects", "7 → 4 suspects", "No help, still 4", "4 → 1 suspect"]
  pips = [1, 2, 3, 4].map(row => tab.count(css(".timeline li:nth-child({row}) .pip.suspect")))
  expect pips == [7, 4, 4, 1]
}

test "a step shows why each suspect stayed or went" {
  tab = finish_a_hunt()
  select_step(tab, 1)
  gone: List<Text> = [
    "Broken left turn switch",
    "Broken yellow plug pin",
    "Broken front yellow wire",
  ]
  expect summary(tab) == "Check 1 crossed off 3 of 7 suspects, which left 4."
  expect tab.texts(css(".suspects .just_crossed_off b")) == gone
  expect marked(tab, "cleared") == gone and marked(tab, "suspect").size == 3
  expect tab.texts(css(".suspects small"))[2..5]
    == ["Would show: 0.10 V", "The fault: 12.51 V", "Fits: 12.51 V"]
  expect display(tab) == "12.51 V"
}

test "a wasted step is replayed with the setup that it had" {
  tab = finish_a_hunt()
  select_step(tab, 2)
  expect summary(tab)
    == "Check 2 crossed off nothing, since all 4 suspects would show about the same."
  expect tab.count(css(".suspects .crossed_off_earlier")) == 3
  expect lamps(tab) == "bright dark dark dark"
  expect tab.attribute(css(".red .grip"), "transform") == "translate(405 350) rotate(15)"
}

test "a check that's made once one suspect is left is said to have come too late" {
  tab = open_tab("/")
  for point in ["Junction, yellow", "Left harness end, yellow", "Frame"] { tab.click(point) }
  answer(tab, "Break", "Broken rear yellow wire")
  select_step(tab, 3)
  expect summary(tab) == "Check 3 crossed off nothing, since the fault was already pinned down."
}

test "the replay plays by itself until a step is chosen" {
  tab = finish_a_hunt()
  expect summary(tab) == "The complaint crossed off 43 of 50 suspects, which left 7."
  wait(2100ms)
  expect summary(tab).starts_with("Check 1 ")
  select_step(tab, 0)
  wait(1m)
  expect summary(tab).starts_with("The complaint")
}

test "the coach's checks can be replayed, and left halfway for a shorter list" {
  tab = open_tab("/")
  answer(tab, "Break", "Broken rear yellow wire")
  tab.click("The coach's")
  expect tab.texts(css(".change"))
    == ["50 → 7 suspects", "7 → 4 suspects", "4 → 2 suspects", "2 → 1 suspect"]
  wait(5s)
  expect summary(tab).starts_with("Check 2 ")
  tab.click("Your checks")
  wait(1m)
  expect summary(tab).starts_with("The complaint")
}

test "the coach's replay starts from the trailer as it arrived, and can beat par" {
  tab = open_trailer(:advanced, 3)
  give_up(tab)
  expect par_line(tab) == ["Par: 4 checks"] and tab.texts(css(".tally dd"))[2] == "3 checks"
  tab.click("The coach's")
  expect tab.texts(css(".timeline .method"))[1..] == [
    "Right harness end, green → Battery −",
    "Socket, green → Battery −",
    "Fuse input → Battery −",
  ]
  expect tab.texts(css(".timeline .outcome"))[1..] == ["5.39 V", "5.45 V", "5.47 V"]
  expect tab.texts(css(".change"))
    == ["78 → 12 suspects", "12 → 6 suspects", "6 → 3 suspects", "3 → 1 suspect"]
}

test "the ohmmeter's LIVE, OL and ohms are explained in the hunt, and shown again in the replay" {
  tab = open_tab("/")
  for target in ["Ohms", "Left turn bulb contact"] { tab.click(target) }
  expect display(tab) == "LIVE"
  tab.click("Trailer connector")
  expect tab.texts(css(".digits, .caption")) == ["- - -", "Press Read, or click a point"]
  tab.click("Read")
  expect tab.texts(css(".digits, .caption")) == ["OL", "Open: no path between the probes"]
  tab.right_click("Frame")
  tab.click("Read")
  expect tab.texts(css(".digits, .caption")) == ["6.0 Ω", "Resistance between the probes"]

  give_up(tab)
  for i, shown in ["LIVE", "OL", "6.0 Ω"] {
    select_step(tab, i + 1)
    expect display(tab) == shown
  }

  expect tab.texts(css(".change"))[1..]
    == ["No help, still 7", "No help, still 7", "7 → 6 suspects"]
  expect tab.texts(css(".suspects .just_crossed_off > *"))
    == ["Broken left turn bulb", "Would show: OL"]
}

test "each new way of blowing the fuse is a check, and the replay and the logbook count alike" {
  tab = open_trailer(:basic, 3)
  for target in [
    "Right turn switch",
    "Left turn switch",
    "Left lamp connector",
    "Right turn switch",
  ] {
    tab.click(target)
    tab.click("Replace the blown fuse")
  }

  expect outcomes(tab) == List.filled(4, Text("The fuse blows"))
  give_up(tab)
  expect tab.texts(css(".change"))
    == ["50 → 7 suspects", "7 → 5 suspects", "5 → 3 suspects", "3 → 2 suspects", "No help, still 2"]
  expect tab.texts(css(".tally dd"))[..2] == ["4 checks", "3 of 4"]
  tab.click("Logbook")
  expect tab.texts(css("tbody tr:first-child td"))
    == ["3", "Shorted right brown pigtail", "Gave up", "4", "3"]
}

test "the replay shows a bad ground's current feeding back, and the hunt doesn't" {
  tab = open_trailer(:basic, 2)
  for target in ["Tail switch", "Right turn switch", "Frame"] { tab.click(target) }
  expect tab.count(css(".current")) == 0
  answer(tab, "Break", "Broken hinge strap")
  select_step(tab, 1)
  expect summary(tab).contains("since both suspects")
  expect lamps(tab) == "dark dim dim dim"
  expect tab.count(css(".backward[data-part=left_tail_bulb]")) == 1
  expect tab.count(css(".current:not(.backward)[data-part=right_tail_bulb]")) == 1
  expect tab.count(css(".current[data-part=brown_front]")) == 0
}

test "the replay shows the current crossing from the wire that's fed, and the hunt doesn't" {
  (pair, upper, lower) = each(
    (Pair.green_brown, Switch.right_turn, Switch.tail),
    (Pair.green_yellow, Switch.right_turn, Switch.left_turn),
    (Pair.brown_yellow, Switch.tail, Switch.left_turn),
    (Pair.right_pigtails, Switch.right_turn, Switch.tail),
    (Pair.left_pigtails, Switch.tail, Switch.left_turn),
  )

  fed = each(upper, lower)
  tab = open_job(jobs.advanced(:touching(pair), fed))
  expect tab.count(css(".current, .bridge")) == 0
  for target in ["Trailer connector", "Frame"] { tab.click(target) }
  give_up(tab)
  select_step(tab, 0)
  crossing = css(".current[data-part={pair.name}]")
  expect tab.attribute(css(".bridge-culprit"), "data-pair") == pair.name
  expect tab.attribute(crossing, "points") == tab.attribute(css(".bridge-culprit .edge"), "points")
  expect tab.count(css(".backward[data-part={pair.name}]")) == if fed == lower { 1 } else { 0 }
  select_step(tab, 1)
  expect tab.count(crossing) == 0
}

test "the timeline has room for the 13 suspects that a complaint can leave" {
  tab = open_job(jobs.advanced(:broken(:yellow_rear), :left_turn))
  tab.resize(each(320, 1400), 800)
  tab.click("Frame")
  give_up(tab)
  expect tab.texts(css(".change"))[0] == "78 → 13 suspects"
  (pips, change) =
    (tab.bounding_box(css("li:first-child .pips")), tab.bounding_box(css("li:first-child .change")))
  expect pips.x + pips.width < change.x
  expect not tab.overflows_horizontally(css(".timeline"))
  expect tab.bounding_box(css("li:last-child .pips")).width == pips.width
}

test "the arrows step through the replay, and stop at its ends" {
  tab = finish_a_hunt()
  expect tab.is_disabled("Previous check")
  for _ in 0..3 { tab.click("Next check") }
  expect summary(tab).starts_with("Check 3 ") and tab.is_disabled("Next check")
  tab.click("Previous check")
  wait(1m)
  expect summary(tab).starts_with("Check 2 ")
}

test "each kind of fault is marked where it is" {
  tab = open_tab("/")

  // These are on the rear yellow wire, the left ground bolt and the right brown pigtail.
  for place in ["translate(675 440)", "translate(1100 350)", "translate(905 180)"] {
    answer(tab, "Break", "Broken hinge strap")
    expect tab.attribute(css(".marker.culprit"), "transform") == place
    tab.click("Next trailer")
  }
}

test "a short's complaint is replayed with its fuse blown" {
  tab = open_trailer(:basic, 3)
  answer(tab, "Short", "Shorted brown harness wire")
  expect tab.is_visible("Blown!") and lamps(tab) == "dark dark dark dark"
}

const present_caption = "Replay. The moving dots are the current in the wires."
const past_caption = "Replay. The moving dots are the current just before the fuse blew."

test "the replay doesn't say that current is flowing through a blown fuse" {
  tab = open_trailer(:basic, 3)
  answer(tab, "Short", "Shorted brown harness wire")
  expect tab.is_visible("Blown!") and tab.count(css(".current[data-part=left_turn_bulb]")) == 1
  expect not tab.is_visible(present_caption)
  expect tab.is_visible(past_caption)
}

test "with any fault, the replay's current fits its fuse and lit bulbs, or is said to be past" {
  set_time_limit(120s)
  tab = open_job(each(sample_jobs()))
  for target in ["Tail switch", "Frame"] { tab.click(target) }
  give_up(tab)
  for step, outcome in tab.texts(css(".timeline .outcome")) {
    select_step(tab, step)
    is_past = outcome == "The fuse blows"
    expect tab.is_visible(if is_past { past_caption } else { present_caption })
    if is_past { continue }
    if tab.is_visible("Blown!") { expect tab.count(css(".current")) == 0 }

    // A dark bulb may carry current too, if it's too little to light it.
    glows = lamps(tab).words().list().map(glow => Text(glow))
    for bulb in Bulb.all.filter(bulb => glows[Int(bulb)] != "dark") {
      expect tab.count(css(".current[data-part={bulb.part.name}]")) == 1
    }
  }
}

test "the faults that never fit the complaint are listed at every step" {
  tab = finish_a_hunt()
  select_step(tab, 1)
  tab.click(css("summary"))
  expect tab.is_visible("The 43 faults that never fit the complaint")
  listed = tab.texts(css(".never li"))
  expect listed.size == 43 and listed.has("Broken hinge strap")
  expect not listed.has("Broken left turn switch")
}
