// What's kept in the browser, and what a reload or another tab makes of it.
import test_tabs { css, open_tab }
import ./page_helpers {
  answer, display, give_up, lamps, open_trailer, outcomes, par_line, probes, verdict,
}
import ./rules/course { Course }

with test_tabs

test "a reload keeps the hunt, and doesn't allow a second answer" {
  tab = open_tab("/")
  tab.click("Junction, yellow")
  tab.click("Tail switch")
  tab.reload()
  expect outcomes(tab) == ["12.51 V"]
  expect lamps(tab) == "bright dark dark dark"
  answer(tab, "Break", "Broken left turn bulb")
  tab.reload()
  expect tab.is_visible("Missed")
}

test "the next trailer starts afresh, in every tab" {
  (tab, other) = (open_tab("/"), open_tab("/"))
  for target in ["Ohms", "Frame", "Trailer connector", "Hint", "Name the fault"] {
    tab.click(target)
  }

  give_up(other)
  other.click("Next trailer")
  expect tab.is_visible("Trailer 2 · The complaint")
  expect lamps(tab) == "bright bright dim dim"
  expect probes(tab) == ["Not touching", "Battery −"]
  expect tab.count(css(".notebook, .marker")) == 0
}

// The other tests open a later trailer from a save.
test "Next trailer leads to the same page as a save that's on that trailer" {
  set_time_limit(120s)
  course = each(Course.all)
  tab = open_tab("/")
  tab.click(course.label)
  for number in 2..=6 {
    give_up(tab)
    tab.click("Next trailer")
    expect tab.screen() == open_trailer(course, number, browser: "saved {number}").screen()
  }
}

test "a click in a tab that's behind doesn't blow the fuse that another has just put in" {
  tab = open_trailer(:basic, 3)
  tab.click("Trailer connector")
  blown = tab.stored(:local, "course")
  tab.click("Replace the blown fuse")
  replaced = tab.stored(:local, "course")
  tab.store(:local, "course", blown)
  tab.store(:local, "course", replaced, is_heard: false)
  tab.click("Tail switch")
  expect tab.is_visible("10 A fuse")
}

test "a saved hunt opens as it was left, even if one of its moves says that a good fuse is blown" {
  tab = open_trailer(:basic, 3)
  pulled = `"switches_on":[true,true,true],"connectors_plugged":[false,true,true]`
  moves = [true, false, true]
      .map(is_blown => `{"arrange":{` + pulled + `,"is_fuse_blown":` + "{is_blown}" + `}},`)
      .join("")
    + `{"measure":["ohms","junction_tail","frame"]}`
  fresh = tab.stored(:local, "course") else panic("nothing was saved")
  tab.store(:local, "course", fresh.replace(`"moves":[]`, `"moves":[` + moves + "]"))
  tab.reload()
  expect outcomes(tab) == ["0.1 Ω"]
  expect tab.texts(css(".notebook .setup")) == ["All switches on, trailer unplugged, fuse blown"]
}

// The page wrote this when it had only one course.
const early_save = `{"finished":[`
  + `{"ending":{"fault":{"broken":"yellow_rear"},"verdict":"proved"},"checks":2,"useful_checks":2},`
  + `{"ending":{"fault":{"corroded":"left_bolt"},"verdict":{"wrong":{"shorted":"brown_harness"}}},`
  + `"checks":1,"useful_checks":0}],"moves":[{"arrange":{"switches_on":[true,true,true],`
  + `"connectors_plugged":[false,true,true],"is_fuse_blown":true}},`
  + `{"measure":["ohms","junction_tail","frame"]}]}`

test "an early save opens with the same notebook, bench and logbook" {
  tab = open_tab("/")
  tab.store(:local, "course", early_save)
  tab.reload()
  expect tab.attribute("Basic", "aria-pressed") == "true"
  expect tab.is_visible("Trailer 3 · The complaint") and tab.is_visible("Blown!")
  expect par_line(tab) == ["Par: 3 checks"]
  expect tab.texts(css(".notebook li"))
    == ["1 0.1 Ω Junction, brown → Frame All switches on, trailer unplugged, fuse blown"]
  expect tab.texts(css("[aria-label$='connector'] text")) == ["Plug in", "Unplug", "Unplug"]
  expect tab.count(css(".switch.on")) == 3
  tab.click("Logbook")
  cells = tab.texts(css("tbody td"))
  expect cells[..5] == ["2", "Corroded left ground bolt", "Missed", "1", "0"]
  expect cells[5..] == ["1", "Broken rear yellow wire", "Found and proved", "2", "2"]
  for target in ["Close", "Advanced"] { tab.click(target) }
  expect tab.is_visible("Trailer 1 · The complaint")
  expect tab.stored(:local, "course") == early_save
}

test "a replay that was saved before there was a par gets one" {
  tab = open_trailer(:basic, 1)
  moves = `{"measure":["volts","junction_left","battery_minus"]},`
    + `{"measure":["volts","left_turn_harness","battery_minus"]},`
    + `{"accuse":{"broken":"yellow_rear"}}`
  tab.store(:local, "course", `{"finished":[],"moves":[` + moves + `]}`)
  tab.reload()
  expect verdict(tab)[0] == "Found and proved"
  expect par_line(tab) == ["Par: 3 checks", "1 under par"]
}

test "an Advanced save opens, and is written again in the same form" {
  moves = `{"measure":["volts","junction_left","battery_minus"]}`
  tab = open_tab("/")
  tab.store(:local, "advanced-course", `{"level":"advanced","finished":[],"moves":[` + moves + `]}`)
  tab.store(:local, "chosen-course", `{"level":"advanced"}`)
  tab.reload()
  expect outcomes(tab) == ["12.54 V"]
  give_up(tab)
  tab.click("Basic")
  expect tab.stored(:local, "chosen-course") == `{"level":"basic"}`
  expect tab.stored(:local, "advanced-course")
    == `{"level":"advanced","finished":[],"moves":[` + moves + `,"give_up"]}`
}

test "saved text that can't be read starts the course again" {
  tab = open_tab("/")
  tab.store(:local, "course", `{"moves": [7]}`)
  tab.reload()
  tab.click("Junction, yellow")
  expect display(tab) == "12.51 V"
}

test "a hunt can be played when nothing can be saved" {
  tab = open_tab("/")
  tab.set_storage_full(true)
  tab.click("Junction, yellow")
  tab.click("Left harness end, yellow")
  expect outcomes(tab) == ["0.10 V", "12.51 V"]
}
