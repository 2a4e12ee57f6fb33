import json
import test_tabs { BrowserTab, css, open_blank_tab }
import ./circuit/faults { Fault }
import ./circuit/readings { Check, Reading, outcome_of }
import ./rules/course { Course }
import ./rules/progress { Progress, Score }
import ./rules/hunt { Ending }
import ./rules/jobs { Job }

// How the four bulbs are drawn, from the right turn bulb at the top to the left one at the bottom.
pub fn lamps(tab: BrowserTab) -> Text {
  var glows = List<Text>()
  for bulb in ["Right turn", "Right tail", "Left tail", "Left turn"] {
    for glow in ["dark", "dim", "bright"] {
      if tab.count(css(".glow-{glow}[aria-label='{bulb} bulb: {glow}']")) == 1 { glows.push(glow) }
    }
  }

  glows.join(" ")
}

pub fn display(tab: BrowserTab) -> Text { tab.texts(css(".digits"))[0] }

// Where the meter says that the red and the black probe are.
pub fn probes(tab: BrowserTab) -> List<Text> { tab.texts(css(".leads .place")) }

// The faults that are marked on the diagram with this class.
pub fn marked(tab: BrowserTab, mark: Str) -> List<Text> {
  labels = faults.all().map(fault => fault.label())
  labels.filter(label => tab.count(css(".marker.{mark}[aria-label=\"{label}\"]")) == 1)
}

// Takes a reading, and returns the display.
pub fn read(tab: BrowserTab, red: Str, black: Str) -> Text {
  tab.right_click(black)
  tab.click(red)
  display(tab)
}

pub fn answer(tab: BrowserTab, kind: Str, fault: Str) {
  tab.click("Name the fault")
  tab.click(kind)
  tab.click("Choose {fault}")
  tab.click("That's my answer")
}

pub fn give_up(tab: BrowserTab) {
  tab.click("Name the fault")
  tab.click("Give up, and show me")
}

pub table slot_of(course: Course) -> Str {
  :basic    => "course"
  :advanced => "advanced-course"
}

pub data Screen { width: Int, height: Int, has_touch: Bool = false }

pub const phone = Screen { width: 390, height: 844, has_touch: true }

// Opens a trailer as it arrives. A newcomer, with nothing saved, is `open_tab("/")`.
pub fn open_trailer(
  course: Course,
  number: Int,
  screen: Screen? = none,
  browser: Str = "tab",
) -> BrowserTab {
  tab = open_blank_tab(browser: browser)
  if screen is some(chosen) {
    if chosen.has_touch { tab.add_touch_screen() }
    tab.resize(chosen.width, chosen.height)
  }

  // A saved course is on the trailer after its last score.
  ending = Ending { fault: :broken(:strap), verdict: :gave_up }
  finished = List.filled(number - 1, Score { ending, checks: 0, useful_checks: 0 })
  tab.store(:local, slot_of(course), json.encode(Progress { course, finished }))
  tab.store(:local, "chosen-course", "\{\"level\":\"{course.name}\"}")
  tab.visit("/")
  tab
}

// Opens the first trailer that has this job.
pub fn open_job(job: Job, browser: Str = "tab") -> BrowserTab {
  var number = 1
  while jobs.numbered(job.course, number) != job { number += 1 }
  open_trailer(job.course, number, browser: browser)
}

// A page test is too slow for all 161 jobs. These are all of Basic's, and those of Advanced that
// are the first to have a complaint, or a fault that Basic doesn't teach.
pub fn sample_jobs() -> List<Job> {
  var sample = jobs.of_course(:basic), faults_met = Set<Fault>(), complaints = Set<Reading>()
  for job in jobs.of_course(:advanced) {
    check = Check { setup: job.arrival, method: :look }
    complaint = Reading { check, outcome: outcome_of(job.fault, check) }
    is_first_meeting = not Course.basic.teaches(job.fault.kind()) and not faults_met.has(job.fault)
    if is_first_meeting or not complaints.has(complaint) { sample.push(job) }
    faults_met.add(job.fault)
    complaints.add(complaint)
  }

  sample
}

// The notebook's outcomes, newest first.
pub fn outcomes(tab: BrowserTab) -> List<Text> { tab.texts(css(".notebook .outcome")) }

// The replay's verdict, and then its explanation.
pub fn verdict(tab: BrowserTab) -> List<Text> { tab.texts(css(".verdict, .explanation")) }

// The par that's shown, and then how he did against it, if that's said.
pub fn par_line(tab: BrowserTab) -> List<Text> { tab.texts(css(".par span")) }

// The suspects that a hint marks. It's hidden again afterward.
pub fn suspects(tab: BrowserTab) -> List<Text> {
  tab.click("Hint")
  labels = marked(tab, "suspect")
  tab.click("Hide the hint")
  labels
}
