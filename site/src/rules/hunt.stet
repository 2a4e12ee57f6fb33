// One search for one hidden fault. The fault is private to this file, which lets it out only
// through readings until the hunt is over.
import ../circuit/faults { Fault }
import ../circuit/readings { Check, Method, Mode, Outcome, Reading, agree, fits, outcome_of }
import ../circuit/setup { Setup }
import ../circuit/trailer { Trailer }
import ../circuit/wiring { Point }
import ./coach { Suggestion }
import ./jobs { Job }
import ./notebook { Notebook }
import ./steps { Step }

pub type Move =
  | arrange(Setup)
  | measure(mode: Mode, red: Point, black: Point)
  | accuse(Fault)
  | give_up

pub fn Move.says_fuse_is_blown(self) -> Bool { self is :arrange(setup) and setup.is_fuse_blown }

// A right answer is `proved` if it was the only suspect left, and `lucky` if it wasn't.
pub type Verdict = proved | lucky | wrong(accused: Fault) | gave_up
pub data Ending { fault: Fault, verdict: Verdict }

pub type Hunt {
  fault: Fault,
  verdict: Verdict?,
  pub readonly setup: Setup,
  pub readonly notebook: Notebook,
}
  // Every reading comes from the same circuit and the same hidden fault.
  claim every entry in @notebook.entries {
    entry.reading.outcome == outcome_of(@fault, entry.reading.check)
  }
  // The true fault is never crossed off.
  claim @notebook.suspects.has(@fault)
  claim every entry in @notebook.entries { not entry.crossed_off.has(@fault) }
  // The lamps never show a clue that the notebook has missed. With a blown fuse they show nothing.
  claim @setup.is_fuse_blown or every suspect in @notebook.suspects {
    look = Check { setup: @setup, method: :look }
    outcome_of(suspect, look) == outcome_of(@fault, look)
  }
  // A good fuse is never left carrying too much current.
  claim @setup.is_fuse_blown or not Trailer(@fault, @setup).blows_fuse()
  // Nothing changes the fault, or an entry once it's written.
  claim every method {
    @fault == old @fault and @notebook.goes_on_from(old @notebook)
  }

// The first entry is the customer's complaint, which is a look at the trailer as it arrives.
pub fn Hunt.new(job: Job) -> Hunt {
  claim result.fault == job.fault and result.verdict is none
  claim result.notebook.course == job.course and result.notebook.entries.size == 1
  claim result.notebook.entries[0].reading.check == Check { setup: job.arrival, method: :look }
  claim result.setup == settled(job.arrival, job.fault)

  look = Check { setup: job.arrival, method: :look }
  complaint = Reading { check: look, outcome: outcome_of(job.fault, look) }
  var notebook = Notebook(job.course)
  notebook.add(complaint)
  Hunt { fault: job.fault, verdict: none, setup: bench_after(complaint), notebook }
}

pub fn Hunt.play(edit self, move: Move) {
  claim @fault == old @fault
  claim if old @verdict is not none { identical(self, old self) }
  claim if old @verdict is none and move is :measure(mode, red, black) {
    any entry in @notebook.entries {
      entry.reading.check == Check { setup: old @setup, method: :meter(mode, red, black) }
    }
  }

  // A move writes down the check that it made, if that's news, and nothing else.
  claim @notebook.adds_just((old self).news_from(move), old @notebook)

  // No suspect goes for a reading that the trainee didn't take.
  claim if check_made_by(move, old @setup) is some(check) {
    taken = Reading { check, outcome: outcome_of(@fault, check) }
    @notebook.keeps_all_that_fit(taken, old @notebook)
  }

  claim if old @verdict is none and move is :accuse(accused) { @verdict == @judge(accused) }
  claim if old @verdict is none and move is :give_up { @verdict == :gave_up }
  claim if move is :arrange(_) | :measure(_, _, _) { @verdict == old @verdict }

  // A fuse blows only when too much current goes through it, or if the move itself says that it's
  // blown, which Progress.play has to rule out.
  claim if @setup.is_fuse_blown and not old @setup.is_fuse_blown {
    move.says_fuse_is_blown()
      or Trailer(@fault, Setup { ..@setup, is_fuse_blown: false }).blows_fuse()
  }

  // Too much current always blows it, and all else on the bench stays as the trainee set it.
  claim if old @verdict is none and move is :arrange(setup) {
    @setup == settled(setup, @fault)
  } else {
    @setup == old @setup
  }

  if @verdict is not none { return }
  match move {
    :arrange(setup) => @arrange(setup)
    :measure(mode, red, black) => @write_down(@observe(@setup, :meter(mode, red, black)))
    :accuse(accused) => @verdict = @judge(accused)
    :give_up => @verdict = :gave_up
  }
}

// Whether the fuse is good, and the hunt isn't over.
pub fn Hunt.has_fuse_to_lose(self) -> Bool { @verdict is none and not @setup.is_fuse_blown }

// How the lamps look now.
pub fn Hunt.lamps(self) -> Outcome { @observe(@setup, :look).outcome }

pub fn Hunt.ending(self) -> Ending? {
  claim (result is none) == (@verdict is none)
  claim if result is some(ending) { ending.fault == @fault and @verdict == ending.verdict }

  Ending { fault: @fault, verdict: try @verdict }
}

pub fn Hunt.suggestion(self) -> Suggestion? {
  claim if result is some(suggestion) { coach.is_sound(suggestion, @notebook.suspects) }
  claim if result is some(suggestion) {
    @setup.is_fuse_blown or not suggestion.check.setup.is_fuse_blown
  }

  coach.suggest(@notebook.suspects, @setup)
}

// What's still to be done for a suggestion, with the meter's dial and black probe as they are.
pub fn Hunt.steps_for(self, suggestion: Suggestion, dial: Mode, black: Point) -> List<Step> {
  steps.to_make(suggestion.check, @setup, dial, black)
}

// The notebook of someone who follows every suggestion.
pub fn coached(job: Job) -> Notebook {
  var hunt = Hunt(job)
  while hunt.suggestion() is some(suggestion) {
    hunt.play(:arrange(suggestion.check.setup))
    if suggestion.check.method is :meter(mode, red, black) { hunt.play(:measure(mode, red, black)) }
  }

  hunt.notebook
}

// The trainee sees the lamps after every change. That's written down if it tells him something
// new, or if it costs a fuse.
fn Hunt.arrange(edit self, setup: Setup) {
  proved require @verdict is none
  claim @notebook.adds_just((old self).news_from(:arrange(setup)), old @notebook)

  seen = @observe(setup, :look)
  has_blown = seen.outcome == :fuse_blew
  if has_blown or @notebook.suspects.any(suspect => not fits(suspect, seen)) { @write_down(seen) }
  @setup = bench_after(seen)
}

// A fuse that's seen to blow stays blown.
fn bench_after(seen: Reading) -> Setup {
  bench = seen.check.setup
  Setup { ..bench, is_fuse_blown: bench.is_fuse_blown or seen.outcome == :fuse_blew }
}

fn Hunt.observe(self, setup: Setup, method: Method) -> Reading {
  check = Check { setup, method }
  Reading { check, outcome: outcome_of(@fault, check) }
}

// A check that's repeated shows what it did before, so it isn't written down again.
fn Hunt.write_down(edit self, reading: Reading) {
  proved require reading.outcome == outcome_of(@fault, reading.check)
  spec news = if (old @notebook).has_check(reading.check) { none } else { some(reading.check) }
  claim @notebook.adds_just(news, old @notebook)
  claim @notebook.keeps_all_that_fit(reading, old @notebook)
  claim every suspect in @notebook.suspects { fits(suspect, reading) }

  if @notebook.recall(reading.check) is none { @notebook.add(reading) }
}

fn Hunt.judge(self, accused: Fault) -> Verdict {
  claim (result is :wrong(_)) == (accused != @fault)
  claim result is :proved | :lucky or result == :wrong(accused)
  claim (result == :proved) == every suspect in @notebook.suspects { suspect == accused }

  if accused != @fault { return :wrong(accused) }
  if @notebook.suspects.all(suspect => suspect == accused) { :proved } else { :lucky }
}

// The rest of this file is only for the claims and the proofs.

// How the bench stands once the current has had its way with the fuse.
spec fn settled(setup: Setup, fault: Fault) -> Setup {
  Setup { ..setup, is_fuse_blown: setup.is_fuse_blown or Trailer(fault, setup).blows_fuse() }
}

// The trainee sees the lamps when he changes the bench, and the meter when he measures.
spec fn check_made_by(move: Move, bench: Setup) -> Check? {
  match move {
    :arrange(setup) => Check { setup, method: :look }
    :measure(mode, red, black) => Check { setup: bench, method: :meter(mode, red, black) }
    :accuse(_) | :give_up => none
  }
}

// A move's check is news if it isn't in the notebook yet. A look at the lamps also has to blow the
// fuse, or contradict a suspect.
spec fn Hunt.news_from(self, move: Move) -> Check? {
  check = try check_made_by(move, @setup)
  shown = outcome_of(@fault, check)
  is_telling = check.method != :look
    or shown == :fuse_blew
    or any suspect in @notebook.suspects { not agree(outcome_of(suspect, check), shown) }
  if @verdict is none and is_telling and not @notebook.has_check(check) { check } else { none }
}

// Only a proof can ask this.
pub spec fn Hunt.hides(self, fault: Fault) -> Bool { @fault == fault }

// Two hunts in one course, with the same readings and the same bench. Their faults may differ.
spec fn look_alike(one: Hunt, other: Hunt) -> Bool {
  one.setup == other.setup and one.notebook.has_readings_of(other.notebook)
}

// Twins look alike, and are both under way.
spec fn are_twins(one: Hunt, other: Hunt) -> Bool {
  look_alike(one, other) and one.verdict is none and other.verdict is none
}

// Hints use only what the trainee could know, and until the answer a hunt gives out nothing else
// that the readings haven't shown. This covers each pub field, and each method that package.stet
// lets the page call, so a new one needs a line here.
pub proof fn only_readings_tell(
  one: Hunt,
  other: Hunt,
  showing: Suggestion,
  dial: Mode,
  black: Point,
) {
  require look_alike(one, other)
  claim identical(one.notebook, other.notebook)
  claim if one.lamps() returns these and other.lamps() returns those { these == those }
  claim identical(one.suggestion(), other.suggestion())
  claim identical(one.steps_for(showing, dial, black), other.steps_for(showing, dial, black))
  claim if are_twins(one, other) { one.has_fuse_to_lose() == other.has_fuse_to_lose() }
  claim if are_twins(one, other) { one.ending() is none and other.ending() is none }

  notebook.readings_settle_all(one.notebook, other.notebook)

  // Each one's fault is a suspect in the other, and so would light the same lamps.
  prove one.notebook.suspects.has(other.fault)
}

// Twins stay alike for as long as each move shows the same in both. So the fault doesn't
// decide whether a check is written down, or how the bench ends up.
pub proof fn twins_stay_alike(one: Hunt, other: Hunt, move: Move, check: Check) {
  require are_twins(one, other) and check_made_by(move, one.setup) == check
  require outcome_of(one.fault, check) == outcome_of(other.fault, check)
  claim if one.after(move) returns first and other.after(move) returns second {
    are_twins(first, second)
  }

  notebook.readings_settle_all(one.notebook, other.notebook)
}

fn Hunt.after(self, move: Move) -> Hunt {
  var changed = self
  changed.play(move)
  changed
}
