// The trainee's way through one course's trailers, which is all that the page saves of it.
import json { Json }
import ../circuit/readings { Check }
import ./course { Course }
import ./hunt { Ending, Hunt, Move }
import ./jobs { Job }
import ./notebook { Notebook }
import ./par

// What's kept of a hunt once it's over.
pub data Score { ending: Ending, checks: Int, useful_checks: Int }

// The current hunt is kept as its moves and played again on loading, so saved text can't put a
// reading in the notebook that the circuit didn't give.
pub data Progress { course: Course = :basic, finished: List<Score> = [], moves: List<Move> = [] }

// Saves call the course a "level".
pub Progress is Json { course as "level" }

pub fn Progress.trailer_number(self) -> Int { @finished.size + 1 }

fn Progress.job(self) -> Job { jobs.numbered(@course, @trailer_number()) }

pub fn Progress.current_hunt(self) -> Hunt {
  claim if leave_fuse_blown(@moves) { not result.has_fuse_to_lose() }
  claim comes_from(@moves, result.notebook)
  claim result.hides(@job().fault) and result.notebook.course == @job().course

  // Whatever the moves are, the trailer has the par that it arrived with.
  claim par.of(result.notebook) == par.of(Hunt(@job()).notebook)

  // The page gets each hunt from here, so this is what carries Hunt.play's claims over to it.
  claim identical(some(result), @hunt_after(@moves.size))

  var current = Hunt(@job())
  for count, move in @moves {
    invariant if leave_fuse_blown(@moves[..count]) { not current.has_fuse_to_lose() }
    invariant current.hides(@job().fault)
    invariant identical(some(current), @hunt_after(count))

    current.play(move)
  }

  current
}

// Each move is played once, on the hunt that the one before it left.
spec fn Progress.hunt_after(self, count: Int) -> Hunt? {
  if count <= 0 { return begun(self) }
  played(try @hunt_after(count - 1), try @moves.get(count - 1))
}

// These two are only for that spec. Their results are optional, since a proof has to allow for a
// solver that doesn't return.
fn begun(progress: Progress) -> Hunt? { Hunt(progress.job()) }

fn played(take current: Hunt, move: Move) -> Hunt? {
  current.play(move)
  current
}

// Each entry after the complaint is a measurement that one of the moves made, or a look at the
// lamps on a bench that one of them set up.
spec fn comes_from(moves: [Move], notebook: Notebook) -> Bool {
  notebook.entries.size >= 1 and every step in 1..notebook.entries.size {
    moves.has(move_for(notebook.entries[step].reading.check))
  }
}

spec fn move_for(check: Check) -> Move {
  match check.method {
    :look => :arrange(check.setup)
    :meter(mode, red, black) => :measure(mode, red, black)
  }
}

// Only the circuit can blow a fuse, so a move that says a good one is blown is dropped. That's done
// here, and not in Hunt.play, so that a saved hunt always replays as it went.
pub fn Progress.play(edit self, move: Move) {
  claim @course == old @course and @finished == old @finished
  claim if (old self).current_hunt() returns current {
    is_dropped = move.says_fuse_is_blown() and current.has_fuse_to_lose()
    @moves == if is_dropped { old @moves } else { old @moves + [move] }
  }

  // The hunt is slow to replay, so the moves are asked first.
  is_news = move.says_fuse_is_blown() and not leave_fuse_blown(@moves)
  if is_news and @current_hunt().has_fuse_to_lose() { return }
  @moves.push(move)
}

fn leave_fuse_blown(moves: [Move]) -> Bool {
  moves.last_where(move => move is :arrange(_)) is some(latest) and latest.says_fuse_is_blown()
}

// These include the current hunt, as soon as it's over.
pub fn Progress.scores(self) -> List<Score> {
  // A score names its fault, so the logbook mustn't get one early.
  claim if @current_hunt().ending() is none { result == @finished }
  claim if @current_hunt().ending() is not none { adds_score(@current_hunt(), @finished, result) }

  latest = score_of(@current_hunt()) else return @finished
  @finished + [latest]
}

// This does nothing until the current hunt is over.
pub fn Progress.move_on(edit self) {
  claim @course == old @course
  claim if (old self).current_hunt().ending() is none { identical(self, old self) }
  claim if (old self).current_hunt().ending() is not none {
    adds_score((old self).current_hunt(), old @finished, @finished) and @moves.is_empty()
  }

  @finished.push(score_of(@current_hunt()) else return)
  @moves.clear()
}

// Whether a logbook keeps all of its earlier scores, and has just one more, which is this hunt's.
// The complaint isn't a check.
spec fn adds_score(ended: Hunt, earlier: [Score], later: [Score]) -> Bool {
  score = later.last() else return false
  entries = ended.notebook.entries
  later == earlier + [score]
    and ended.ending() == score.ending
    and score.checks == entries.size - 1 >= 0
    and score.useful_checks == entries[1..].count(entry => not entry.crossed_off.is_empty())
}

fn score_of(ended: Hunt) -> Score? {
  Score {
    ending: try ended.ending(),
    checks: ended.notebook.checks().size,
    useful_checks: ended.notebook.useful_check_count(),
  }
}
