import ../circuit/setup { Setup }
import ../circuit/trailer { Trailer }
import ../fingerprints { fingerprint }

test "each round of 50 trailers has every fault" {
  first = each(1, 51, 101)
  expect Set.of(List.filled_by(50, i => fault_of(first + i))).size
    == faults.Level.basic.suspects().size
}

// A saved hunt doesn't record its fault. If a new part or another shuffle changed this order, a
// hunt that's under way would reopen with a different fault, and different readings in its
// notebook.
test "each trailer keeps the fault that saved hunts were played with" {
  expect [1, 5, 6, 25, 50, 51, 52].map(fault_of) == [
    :broken(:yellow_rear), :broken(:tail_switch), :corroded(:negative_cable),
    :broken(:left_tail_lead), :broken(:left_bolt), :broken(:green_front), :corroded(:white_wire),
  ]
  expect fingerprint(List.filled_by(1000, i => fault_of(i + 1).label())) == "207943351e507f41"
}

test "the next trailer comes only once the hunt is over" {
  var course = Course { moves: [:measure(:volts, :frame, :frame)] }
  course.move_on()
  expect course.trailer_number() == 1 and course.moves.size == 1
  course.moves.push(:give_up)
  for _ in 0..2 { course.move_on() }
  ending = Ending { fault: :broken(:yellow_rear), verdict: :gave_up }
  expect course == Course { finished: [Score { ending, checks: 1, useful_checks: 0 }] }
}

test "whatever is played, a fuse blows only when too much current goes through it" (
  trailers_skipped: u8,
  moves: List<Move>,
) {
  var course = Course {}
  for _ in 0..trailers_skipped % 50 {
    course.play(:give_up)
    course.move_on()
  }

  var bench = course.current_hunt().setup
  for move in moves {
    was_blown = bench.is_fuse_blown
    course.play(move)
    bench = course.current_hunt().setup
    if bench.is_fuse_blown and not was_blown {
      fault = fault_of(course.trailer_number())
      expect Trailer(fault, Setup { ..bench, is_fuse_blown: false }).blows_fuse()
    }
  }
}
