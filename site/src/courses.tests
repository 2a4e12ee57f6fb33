// Changing between the two courses, which mustn't let anything of one into the other.
import random
import test_tabs { BrowserTab, css, open_tab, role, wait }
import ./page_helpers {
  display, give_up, marked, open_trailer, outcomes, probes, slot_of, suspects,
}
import ./rules/course { Course }

with test_tabs

fn chosen(tab: BrowserTab) -> List<Text> { tab.texts(css(".courses [aria-pressed=true]")) }

fn kinds(tab: BrowserTab) -> List<Text> { tab.texts(css("[aria-label='Kind of fault'] button")) }

fn logbook(tab: BrowserTab) -> List<Text> {
  tab.click("Logbook")
  lines = tab.texts(css(".book .eyebrow, .totals, tbody td:nth-child(2)"))
  tab.click("Close")
  lines
}

test "each course keeps its own hunt, replay and logbook, and a reload keeps the choice" {
  tab = open_tab("/")
  expect chosen(tab) == ["Basic"]
  tab.click("Junction, yellow")
  expect display(tab) == "12.51 V" and suspects(tab).size == 4
  for target in ["Hint", "Suggest a check", "Advanced"] { tab.click(target) }
  expect tab.is_visible("Trailer 1 · The complaint") and outcomes(tab) == []
  expect tab.count(css(".coach, .marker, .target")) == 0
  expect display(tab) == "- - -" and probes(tab) == ["Not touching", "Battery −"]

  tab.click("Name the fault")
  expect kinds(tab) == ["Break", "Short", "Corroded ground", "Corroded feed", "Wires touching"]
  tab.click("Give up, and show me")
  tab.reload()
  expect chosen(tab) == ["Advanced"] and marked(tab, "culprit") == ["Corroded left yellow lamp pin"]
  expect logbook(tab) == [
    "Advanced course",
    "You've proved 0 of 1 fault, and 0 of your 0 checks narrowed the search.",
    "Corroded left yellow lamp pin",
  ]

  tab.click("Basic")
  expect tab.is_visible("Trailer 1 · The complaint") and outcomes(tab) == ["12.51 V"]
  expect suspects(tab).size == 4 and logbook(tab) == ["Basic course"]
  tab.click("Name the fault")
  expect kinds(tab) == ["Break", "Short", "Corroded ground"]
}

test "a half-chosen answer is put away with its course" {
  tab = open_tab("/")
  for target in ["Advanced", "Name the fault", "Wires touching", "Choose Left pigtails touching"] {
    tab.click(target)
  }

  for course in ["Basic", "Advanced"] {
    tab.click(course)
    expect kinds(tab) == []
    tab.click("Name the fault")
    expect tab.is_disabled("That's my answer") and marked(tab, "option").size == 35
    tab.click("Choose Broken hinge strap")
  }
}

test "choosing the course that's showing puts nothing away" {
  tab = open_tab("/")
  for target in ["Junction, yellow", "Hint", "Suggest a check", "Basic"] { tab.click(target) }
  expect display(tab) == "12.51 V" and tab.is_visible("Do it for me")
}

// Both hunts have the three brown shorts left, and have made the same check on the same bench.
test "neither a suggestion nor the digits carry over, even to a hunt that's just like it" {
  open_trailer(:advanced, 5).close()
  tab = open_trailer(:basic, 3)
  for target in ["Right turn switch", "Left turn switch", "Trailer connector", "Ohms"] {
    tab.click(target)
  }

  tab.right_click("Frame")
  tab.click("Junction, brown")
  left = suspects(tab)
  tab.click("Advanced")
  for target in ["Trailer connector", "Ohms"] { tab.click(target) }
  tab.right_click("Frame")
  tab.click("Junction, brown")
  expect suspects(tab) == left

  for course in ["Basic", "Advanced"] {
    for target in ["Ohms", "Hint", "Suggest a check"] { tab.click(target) }
    tab.right_click("Frame")
    tab.click("Junction, brown")
    expect display(tab) == "0.1 Ω" and tab.is_visible("Do it for me")
    tab.click(course)
    expect display(tab) == "- - -" and tab.count(css(".coach, .marker, .target")) == 0
  }
}

// In the other course that check would be out of reach, and so might be renewed there.
test "a suggestion that counts on a blown fuse doesn't carry over to a good one" {
  open_trailer(:advanced, 5).close()
  tab = open_trailer(:basic, 3)
  for target in ["Hint", "Suggest a check", "Do it for me", "Advanced"] { tab.click(target) }
  for target in ["Right lamp connector", "Hint", "Suggest a check"] { tab.click(target) }
  expect tab.has_text(css(".coach"), "fuse blown")
  expect tab.is_visible("3 suspects fit your readings")
  tab.click("Basic")
  expect tab.is_visible("10 A fuse") and tab.count(css(".coach")) == 0
  expect suspects(tab).size == 3
}

test "a long replay can be left for the other course's short one" {
  tab = open_tab("/")
  for target in ["Name the fault", "Give up, and show me", "Advanced", "Frame", "Tongue"] {
    tab.click(target)
  }

  give_up(tab)
  wait(5s)
  expect tab.texts(css(".board h3"))[0].starts_with("Check 2 ")
  tab.click("Basic")
  expect tab.texts(css(".board h3"))
    == ["The complaint crossed off 43 of 50 suspects, which left 7."]
}

test "every tab follows the choice, and one that's behind plays the course that it shows" {
  (tab, other) = (open_tab("/"), open_tab("/"))
  for target in ["Junction, yellow", "Name the fault"] { tab.click(target) }
  other.click("Advanced")
  expect chosen(tab) == ["Advanced"] and display(tab) == "- - -" and kinds(tab) == []
  basic = tab.stored(:local, "course")
  tab.store(:local, "chosen-course", `{"level":"basic"}`, is_heard: false)
  tab.click("Junction, yellow")
  expect outcomes(tab) == ["12.54 V"] and tab.stored(:local, "course") == basic
}

test "a course whose save can't be read starts again, and the other doesn't" {
  (spoiled, kept) = each((Course.basic, Course.advanced), (Course.advanced, Course.basic))
  tab = open_tab("/")
  for course in [spoiled, kept] {
    for target in [course.label, "Frame"] { tab.click(target) }
  }

  tab.store(:local, slot_of(spoiled), `{"moves": [7]}`)
  tab.reload()
  expect outcomes(tab).size == 1
  tab.click(spoiled.label)
  expect outcomes(tab) == [] and suspects(tab).size == if spoiled == :basic { 7 } else { 12 }
}

test "both hunts are kept while nothing can be saved" {
  tab = open_tab("/")
  tab.set_storage_full(true)
  for target in ["Junction, yellow", "Advanced", "Junction, yellow", "Basic"] { tab.click(target) }
  expect outcomes(tab) == ["12.51 V"]
  tab.click("Advanced")
  expect outcomes(tab) == ["12.54 V"]
}

const controls: List<Text> = [
  "Tail switch", "Left lamp connector", "Trailer connector", "Frame", "Junction, yellow", "Ohms",
  "Hint", "Suggest a check", "Do it for me", "Name the fault", "Give up, and show me",
]

test "whatever is done in one course, the other's save stays as it was" {
  set_time_limit(120s)
  var dice = random.new(each(1..=3)), course = Course.basic
  tab = open_tab("/")
  for _ in 0..6 {
    (left, saved) = (course, tab.stored(:local, slot_of(course)))
    course = if left == :basic { :advanced } else { :basic }
    tab.click(course.label)
    before = tab.stored(:local, slot_of(course))
    if tab.is_visible("Next trailer") { tab.click("Next trailer") }
    for control in controls {
      is_usable = tab.count(role(:button, control)) == 1 and tab.is_enabled(control)
      if is_usable and dice.chance(0.7) { tab.click(control) }
      expect tab.stored(:local, slot_of(left)) == saved
    }

    expect tab.stored(:local, slot_of(course)) != before
  }
}
