// All that the trainee knows: the readings so far, and the suspects that they leave. The hidden
// fault isn't in here, so nothing that's worked out from a notebook can give it away.
import ../circuit/faults { Fault }
import ../circuit/readings { Check, Outcome, Reading, fits }
import ./course { Course }

// A reading, with the suspects that it crossed off and those that were left after it.
pub data Entry { reading: Reading, crossed_off: List<Fault>, left: List<Fault> }

// Where a fault stands after one entry.
pub type Fate = suspect | just_crossed_off | crossed_off_earlier

pub type Notebook {
  pub readonly course: Course,
  pub readonly entries: List<Entry>,
  pub readonly suspects: List<Fault>,
}
  // Each of the course's faults is a suspect exactly as long as it fits every reading.
  claim every fault: Fault {
    @suspects.has(fault)
      == (@course.teaches(fault.kind()) and every entry in @entries { fits(fault, entry.reading) })
  }
  // The same was true after each reading.
  claim every step in 0..@entries.size {
    every fault: Fault {
      @entries[step].left.has(fault) == survives(step + 1, @course, @entries, fault)
    }
  }
  // Each fault is crossed off by the first reading that it contradicts, and by no other.
  claim every step in 0..@entries.size {
    every fault: Fault {
      @entries[step].crossed_off.has(fault)
        == (survives(step, @course, @entries, fault) and not fits(fault, @entries[step].reading))
    }
  }
  // Each list keeps the order of the one before it, so no order can hint at the fault.
  claim @suspects == left_after(@entries.size, @course, @entries)
  claim every step in 0..@entries.size {
    is_sifted_from(left_after(step, @course, @entries), @entries[step])
  }

spec fn left_after(count: Int, course: Course, entries: [Entry]) -> [Fault] {
  if count == 0 { course.suspects() } else { entries[count - 1].left }
}

spec fn is_sifted_from(suspects: [Fault], entry: Entry) -> Bool {
  entry.left == suspects.filter(fault => fits(fault, entry.reading))
    and entry.crossed_off == suspects.filter(fault => not fits(fault, entry.reading))
}

// Whether the fault is one of the course's, and fits the first `count` readings.
spec fn survives(count: Int, course: Course, entries: [Entry], fault: Fault) -> Bool {
  course.teaches(fault.kind()) and every step in 0..count { fits(fault, entries[step].reading) }
}

pub spec fn Notebook.has_check(self, check: Check) -> Bool {
  any entry in @entries { entry.reading.check == check }
}

// Whether all of an earlier notebook's entries are still there, unchanged and in their places.
pub spec fn Notebook.goes_on_from(self, earlier: Notebook) -> Bool {
  @course == earlier.course
    and @entries.size >= earlier.entries.size
    and every step in 0..earlier.entries.size { identical(@entries[step], earlier.entries[step]) }
}

// Whether it's an earlier notebook with one more entry, for this check, or else with no change.
pub spec fn Notebook.adds_just(self, news: Check?, earlier: Notebook) -> Bool {
  check = news else return identical(self, earlier)
  @goes_on_from(earlier)
    and @entries.size == earlier.entries.size + 1
    and @entries[earlier.entries.size].reading.check == check
}

pub spec fn Notebook.keeps_all_that_fit(self, reading: Reading, earlier: Notebook) -> Bool {
  every suspect in earlier.suspects {
    if fits(suspect, reading) { @suspects.has(suspect) }
  }
}

pub spec fn Notebook.has_readings_of(self, other: Notebook) -> Bool {
  @course == other.course
    and @entries.size == other.entries.size
    and every step in 0..@entries.size { @entries[step].reading == other.entries[step].reading }
}

// The course and the readings decide all the rest of a notebook, down to the order of its lists.
pub proof fn readings_settle_all(one: Notebook, other: Notebook) {
  require one.has_readings_of(other)
  claim identical(one, other)

  first_entries_match(one, other, one.entries.size)
}

proof fn first_entries_match(one: Notebook, other: Notebook, count: Int) {
  require one.has_readings_of(other) and 0 <= count <= one.entries.size
  claim every step in 0..count { one.entries[step] == other.entries[step] }

  if count > 0 { first_entries_match(one, other, count - 1) }
}

pub fn Notebook.new(course: Course) -> Notebook {
  Notebook { course, entries: [], suspects: course.suspects() }
}

pub fn Notebook.add(edit self, reading: Reading) {
  claim @course == old @course and @entries.size == old @entries.size + 1
  claim every step in 0..old @entries.size { identical(@entries[step], (old @entries)[step]) }
  claim identical(@entries[@entries.size - 1].reading, reading)

  crossed_off = @suspects.filter(fault => not fits(fault, reading))
  left = @suspects.filter(fault => fits(fault, reading))
  @entries.push(Entry { reading, crossed_off, left })
  @suspects = left
}

// What a check showed, if it's been made.
pub fn Notebook.recall(self, check: Check) -> Outcome? {
  claim (result is not none) == @has_check(check)
  claim if result is some(outcome) {
    any entry in @entries { entry.reading == Reading { check, outcome } }
  }

  entry = try @entries.first_where(entry => entry.reading.check == check)
  entry.reading.outcome
}

// The reading that the trailer came in with.
pub fn Notebook.complaint(self) -> Reading { @entries[0].reading }

pub fn Notebook.left_by_complaint(self) -> [Fault] { @entries[0].left }

pub fn Notebook.crossed_off_by_complaint(self) -> [Fault] { @entries[0].crossed_off }

// The entries after the complaint.
pub fn Notebook.checks(self) -> [Entry] { @entries[1..] }

pub fn Notebook.useful_check_count(self) -> Int { @checks().count(entry => entry.has_narrowed()) }

// The position of the entry that crossed a fault off.
pub fn Notebook.crossed_off_at(self, fault: Fault) -> Size? {
  claim if result is some(step) {
    step < @entries.size
      and survives(step, @course, @entries, fault)
      and not fits(fault, @entries[step].reading)
  }

  claim (result is none) == (@suspects.has(fault) or not @course.teaches(fault.kind()))

  @entries.find_where(entry => entry.crossed_off.has(fault))
}

pub fn Entry.has_narrowed(self) -> Bool { not @crossed_off.is_empty() }

pub fn Entry.fate_of(self, fault: Fault) -> Fate {
  if @left.has(fault) { return :suspect }
  if @crossed_off.has(fault) { :just_crossed_off } else { :crossed_off_earlier }
}

// The replay shows a fault as a suspect while it fits, and strikes it out where it stops fitting.
// It calls a check useful just when that struck something out.
pub proof fn replay_is_true(notebook: Notebook, step: Int, fault: Fault) {
  require 0 <= step < notebook.entries.size

  spec entry = notebook.entries[step]
  spec was_suspect = survives(step, notebook.course, notebook.entries, fault)
  claim (entry.fate_of(fault) == :suspect) == (was_suspect and fits(fault, entry.reading))
  claim (entry.fate_of(fault) == :crossed_off_earlier) == not was_suspect
  claim entry.has_narrowed() == any gone: Fault { entry.fate_of(gone) == :just_crossed_off }

  if entry.crossed_off.first() is some(gone) { prove entry.fate_of(gone) == :just_crossed_off }
}
