import ../circuit/setup { Setup }
import ../circuit/trailer { Trailer }

test "the next trailer comes only once the hunt is over" {
  var progress = Progress { moves: [:measure(:volts, :frame, :frame)] }
  progress.move_on()
  expect progress.trailer_number() == 1 and progress.moves.size == 1
  progress.moves.push(:give_up)
  for _ in 0..2 { progress.move_on() }
  ending = Ending { fault: :broken(:yellow_rear), verdict: :gave_up }
  expect progress == Progress { finished: [Score { ending, checks: 1, useful_checks: 0 }] }
}

test "whatever is played, a fuse blows only when too much current goes through it" (
  course: Course,
  trailers_skipped: u8,
  moves: List<Move>,
) {
  set_time_limit(120s)
  skipped = Score {
    ending: Ending { fault: :broken(:strap), verdict: :gave_up },
    checks: 0,
    useful_checks: 0,
  }

  var progress = Progress { course, finished: List.filled(trailers_skipped, skipped) }
  var bench = progress.current_hunt().setup
  for move in moves {
    was_blown = bench.is_fuse_blown
    progress.play(move)
    bench = progress.current_hunt().setup
    if bench.is_fuse_blown and not was_blown {
      fault = progress.job().fault
      expect Trailer(fault, Setup { ..bench, is_fuse_blown: false }).blows_fuse()
    }
  }
}

// An earlier version showed 0.0 Ω for this reading, which left one suspect.
test "a saved hunt's ohms reading is put right, and a finished trailer keeps its score" {
  ending = Ending { fault: :shorted(:left_brown_pigtail), verdict: :proved }
  finished = List.filled(14, Score { ending, checks: 1, useful_checks: 1 })
  bench = Setup { switches_on: [false, false, true] }
  progress = Progress {
    finished,
    moves: [:arrange(bench), :measure(:ohms, :left_tail_contact, :junction_tail)],
  }

  notebook = progress.current_hunt().notebook
  expect notebook.checks().last()?.reading.outcome == :powered and notebook.suspects.size == 5
  expect progress.scores() == finished
}
