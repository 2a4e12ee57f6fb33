// The proofs stop at the hunt. These tests carry its rules on to the page, by clicking at random
// beside an onlooker who keeps notes of his own, from the model of the trailer.
import random
import test_tabs { BrowserTab, css }
import ./circuit/faults { Fault }
import ./circuit/model { Model }
import ./circuit/readings { Check, Method, Mode, Outcome, Reading, agree }
import ./circuit/setup { Setup }
import ./circuit/wiring { Bulb, Connector, Point, Switch }
import ./clicks { Click, make }
import ./page_helpers { display, lamps, marked, open_job, outcomes, par_line, sample_jobs }
import ./rules/jobs { Job }
import ./wording

with test_tabs

// Each fault gets its own series of clicks.
fn clicks_for(fault: Fault, count: Size) -> List<Click> {
  var dice = random.new(faults.all().find(fault) else panic("there's no such fault"))
  List.filled_by(count, _ => match dice.below(10) {
    0 | 1 => Click.flip(Switch.all[dice.below(3)])
    2 | 3 => Click.toggle(Connector.all[dice.below(3)])
    4 => Click.replace_fuse
    5 => Click.move_black(Point.all[dice.below(Point.all.size)])
    6 | 7 => Click.touch(Point.all[dice.below(Point.all.size)])
    8 => Click.turn_to(Mode.all[dice.below(2)])
    else => Click.press_read
  })
}

// He goes by README.md, and uses none of the code in rules/ or state/.
data Onlooker {
  fault: Fault,
  bench: Setup,
  mode: Mode = :volts,
  red: Point? = none,
  black: Point = :battery_minus,
  notes: List<Reading> = [],
  suspects: List<Fault>,
}

fn Onlooker.new(job: Job) -> Onlooker {
  var onlooker = Onlooker { fault: job.fault, bench: job.arrival, suspects: job.course.suspects() }
  onlooker.see(:look)
  onlooker
}

fn Onlooker.watch(edit self, click: Click) {
  match click {
    :flip(switch) => @bench = @bench.flipping(switch)
    :toggle(connector) => @bench = @bench.toggling(connector)
    :replace_fuse => @bench.is_fuse_blown = false
    :move_black(point) => @black = point
    :touch(point) => @red = point
    :turn_to(mode) => @mode = mode
    :pick_up_black => panic("clicks_for always leaves red in hand")
    :press_read => {}
  }

  if click is :flip(_) | :toggle(_) | :replace_fuse { @see(:look) }
  if click is :touch(_) | :press_read and @hookup() is some(method) { @see(method) }
}

fn Onlooker.hookup(self) -> Method? { :meter(@mode, try @red, @black) }

fn Onlooker.see(edit self, method: Method) {
  outcome = Model(@fault, @bench).shows(method)
  reading = Reading { check: Check { setup: @bench, method }, outcome }
  left = @suspects.filter(suspect => agree(Model(suspect, @bench).shows(method), outcome))
  is_worth_noting = method != :look or outcome == :fuse_blew or left != @suspects
  if is_worth_noting and not @notes.has(reading) { @notes.push(reading) }
  @suspects = left
  if outcome == :fuse_blew { @bench.is_fuse_blown = true }
}

// The meter is blank unless the check that it's hooked up for has been made.
fn Onlooker.display(self) -> Outcome? {
  check = Check { setup: @bench, method: try @hookup() }
  @notes.first_where(note => note.check == check)?.outcome
}

fn expect_bench(tab: BrowserTab, onlooker: Onlooker) {
  bench = onlooker.bench
  for switch in Switch.all {
    expect tab.attribute("{switch.label} switch", "aria-pressed") == "{bench.is_on(switch)}"
  }

  expect tab.texts(css("[aria-label$='connector'] text"))
    == Connector.all.map(one => Text(if bench.is_plugged(one) { "Unplug" } else { "Plug in" }))
  expect tab.is_visible("Blown!") == bench.is_fuse_blown
  seen = Model(onlooker.fault, bench).shows(:look)
  expect lamps(tab) == Bulb.all.map(bulb => Text(seen.glow(bulb).name)).join(" ")
  expect display(tab)
    == (onlooker.display().map(shown => wording.outcome_text(shown, bench)) else "- - -")
}

fn expect_notebook(tab: BrowserTab, notes: [Reading]) {
  checks = notes[1..].reversed()
  expect tab.texts(css("aside h2")) == [wording.reading_text(notes[0])]
  expect outcomes(tab) == checks.map(one => wording.reading_text(one))
  expect tab.texts(css(".notebook .method"))
    == checks.map(one => wording.method_text(one.check.method))
  expect tab.texts(css(".notebook .setup"))
    == checks.map(one => wording.setup_text(one.check.setup))
}

test "with any fault, the bench, the notebook and the suspects follow just what was clicked" {
  set_time_limit(120s)
  job = each(sample_jobs())
  tab = open_job(job)
  var onlooker = Onlooker(job)
  par = par_line(tab)
  for click in clicks_for(job.fault, 16) {
    make(tab, [click])
    onlooker.watch(click)
    expect_bench(tab, onlooker)
    expect_notebook(tab, onlooker.notes)
    expect par_line(tab) == par
  }

  // Neither a reload nor asking for help takes a reading. A reload does put the probes away.
  tab.reload()
  onlooker.red = none
  tab.click("Hint")
  if onlooker.suspects.size > 1 { tab.click("Suggest a check") }
  expect marked(tab, "suspect") == onlooker.suspects.map(suspect => suspect.label())
  expect_bench(tab, onlooker)
  expect_notebook(tab, onlooker.notes)
  expect par_line(tab) == par
}

// All the words and controls, and the marks on the diagram. Only the trailer's number may differ
// between twins. test/same_markup.py compares every attribute, which these tabs can't list.
fn view_of(tab: BrowserTab) -> List<Text> {
  var lines = List<Text>()
  for line in tab.screen().lines() {
    lines.push(if is_numbering(line) { "The complaint" } else { line })
  }

  for marks in ["*", ".marker.option", ".marker.chosen", ".marker.suspect", ".bridge", ".target"] {
    lines.push("{marks}: {tab.count(css(marks))}")
  }

  lines
}

fn is_numbering(line: Str) -> Bool {
  line.words().list() is ["Trailer", number, "·", "The", "complaint"]
    and number.to_int() is not none
}

fn click_in_both(one: BrowserTab, other: BrowserTab, targets: [Str]) {
  for target in targets {
    for tab in [one, other] { tab.click(target) }
    expect view_of(one) == view_of(other)
  }
}

test "two faults that have given the same readings show the same page, hints and choices" {
  set_time_limit(120s)
  job = each(sample_jobs())
  fault = job.fault
  var onlooker = Onlooker(job)
  at = onlooker.suspects.find(fault) else panic("the fault was crossed off")
  twin = onlooker.suspects[(at + 1) % onlooker.suspects.size]
  if twin == fault { return }  // Its complaint is like no other.

  twins_job = Job { ..job, fault: twin }
  var twins = [onlooker, Onlooker(twins_job)]
  (one, other) = (open_job(job), open_job(twins_job, browser: "other"))
  expect view_of(one) == view_of(other)
  for click in clicks_for(fault, 10) {
    var next = copy twins
    for edit watcher in next { watcher.watch(click) }

    // A click that would tell them apart is left out.
    if next[0].notes != next[1].notes { continue }
    twins = next
    for tab in [one, other] { make(tab, [click]) }
    expect view_of(one) == view_of(other)
  }

  click_in_both(one, other, ["Hint", "Suggest a check"])
  expect marked(one, "suspect") == marked(other, "suspect")
  click_in_both(one, other, ["Name the fault"])
  for named in [fault, twin] {
    click_in_both(one, other, [named.kind().label, "Choose {named.label()}"])
  }
}
