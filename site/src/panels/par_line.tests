import test_tabs { BrowserTab, css }
import ../circuit/faults { Fault }
import ../page_helpers {
  Screen, answer, display, give_up, open_job, open_trailer, outcomes, par_line, suspects,
}
import ../rules/course { Course }
import ../rules/jobs

with test_tabs

// The replay's verdict, and then what it says of par.
fn ending(tab: BrowserTab) -> List<Text> { tab.texts(css(".verdict")) + par_line(tab) }

fn coach_needs(tab: BrowserTab) -> Text { tab.texts(css(".tally dd"))[2] }

fn follow_suggestions(tab: BrowserTab, count: Int) {
  for _ in 0..count {
    for target in ["Hint", "Suggest a check", "Do it for me"] { tab.click(target) }
  }
}

test "a trailer shows its par as soon as it arrives" {
  (course, number, line) = each(
    (Course.basic, 1, "Par: 3 checks"),
    (Course.basic, 2, "Par: 1 check"),
    (Course.basic, 6, "Par: 2 checks"),
    (Course.advanced, 1, "Par: 4 checks"),
    (Course.advanced, 4, "Par: 1 check"),
    (Course.advanced, 89, "Par: 0 checks"),
  )

  expect par_line(open_trailer(course, number)) == [line]
}

test "on a phone or a desktop, par is one line just under the complaint, with no scrolling" {
  tab = open_trailer(each(Course.all), 1, screen: Screen { width: each(320, 1400), height: 600 })
  (complaint, line) = (tab.bounding_box(css("aside h2")), tab.bounding_box(css(".par")))
  expect 0.0 <= line.y - (complaint.y + complaint.height) < 12.0
  expect 0.0 < line.height < 30.0 and line.y + line.height < 600.0
  expect not tab.overflows_horizontally(css("html"))
}

test "one check on a par of one is on par" {
  tab = open_trailer(:basic, 2)
  tab.click("Left ground lug")
  expect display(tab) == "5.69 V"
  answer(tab, "Corroded ground", "Corroded left ground bolt")
  expect ending(tab) == ["Found and proved", "Par: 1 check", "On par"]
}

test "checks that were no help count against par" {
  tab = open_trailer(:basic, 2)
  for point in ["Battery +", "Frame", "Left ground lug"] {
    tab.click(point)
    expect par_line(tab) == ["Par: 1 check"]
  }

  expect outcomes(tab) == ["5.69 V", "0.12 V", "12.56 V"]
  answer(tab, "Corroded ground", "Corroded left ground bolt")
  expect ending(tab) == ["Found and proved", "Par: 1 check", "2 over par"]
}

test "par can be beaten, and stays as it was with one suspect left or after a reload" {
  tab = open_trailer(:basic, 6)
  tab.click("Socket, white")
  expect display(tab) == "7.76 V" and suspects(tab).size == 1
  tab.reload()
  expect par_line(tab) == ["Par: 2 checks"]
  answer(tab, "Corroded ground", "Corroded negative cable")
  expect ending(tab) == ["Found and proved", "Par: 2 checks", "1 under par"]
  expect coach_needs(tab) == "2 checks"

  // It's still his own checks that are judged while the coach's are replayed.
  tab.reload()
  tab.click("The coach's")
  expect ending(tab) == ["Found and proved", "Par: 2 checks", "1 under par"]
}

test "following two suggestions on a par of two is on par" {
  tab = open_trailer(:basic, 6)
  follow_suggestions(tab, 2)
  answer(tab, "Corroded ground", "Corroded negative cable")
  expect ending(tab) == ["Found and proved", "Par: 2 checks", "On par"]
}

test "a guess, right or wrong, gets the par alone" {
  (named, verdict) =
    each(("Corroded negative cable", "Right, but lucky"), ("Corroded hinge strap", "Missed"))

  tab = open_trailer(:basic, 6)
  answer(tab, "Corroded ground", named)
  expect ending(tab) == [verdict, "Par: 2 checks"]
}

test "giving up gets the par alone, even with one suspect left" {
  tab = open_trailer(:basic, 6)
  follow_suggestions(tab, each(0, 2))
  give_up(tab)
  expect ending(tab) == ["Gave up", "Par: 2 checks"]
}

test "each course's trailer keeps its own par" {
  open_trailer(:advanced, 4).close()
  tab = open_trailer(:basic, 6)
  expect par_line(tab) == ["Par: 2 checks"]
  tab.click("Advanced")
  expect par_line(tab) == ["Par: 1 check"]
  tab.click("Left ground lug")
  expect display(tab) == "11.18 V"
  answer(tab, "Break", "Broken left ground bolt")
  expect ending(tab) == ["Found and proved", "Par: 1 check", "On par"]
  tab.click("Basic")
  expect par_line(tab) == ["Par: 2 checks"]
}

test "a complaint that leaves one suspect is on par with no checks" {
  tab = open_trailer(:advanced, 89)
  expect tab.texts(css("aside h2, hgroup b"))
    == ["Left turn bright when it should be off", "the right turn switch"]
  answer(tab, "Wires touching", "Green and yellow harness wires touching")
  expect ending(tab) == ["Found and proved", "Par: 0 checks", "On par"]
}

// A par of two would tell him that it's the first of these.
test "two faults with one complaint share a par, though the coach finds one of them sooner" {
  (fault, checks, standing) =
    each((Fault.broken(:left_switch), 2, "1 under par"), (Fault.broken(:yellow_rear), 3, "On par"))

  tab = open_job(jobs.basic(fault))
  expect par_line(tab) == ["Par: 3 checks"]
  follow_suggestions(tab, checks)
  answer(tab, "Break", fault.label())
  expect ending(tab) == ["Found and proved", "Par: 3 checks", standing]
  expect coach_needs(tab) == "{checks} checks"
}
