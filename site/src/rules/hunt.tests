import ../circuit/setup { all_off, all_on }

fn volts_at(point: Point) -> Move { :measure(:volts, point, :battery_minus) }

fn counts(hunt: Hunt) -> List<Int> { hunt.notebook.entries.map(entry => Int(entry.left.size)) }

test "halving the yellow wire finds its break" {
  var hunt = Hunt(jobs.basic(:broken(:yellow_rear)))
  for point in [Point.junction_left, :plug_left, :left_turn_pigtail, :left_turn_harness] {
    hunt.play(volts_at(point))
  }

  expect counts(hunt) == [7, 4, 4, 2, 1]
  expect hunt.notebook.entries[3].crossed_off
    == [:broken(:left_turn_lead), :broken(:left_turn_bulb)]
  expect hunt.ending() is none
  hunt.play(:accuse(:broken(:yellow_rear)))
  expect hunt.ending() == Ending { fault: :broken(:yellow_rear), verdict: :proved }
}

test "a right answer is only lucky while other suspects fit" {
  var hunt = Hunt(jobs.basic(:broken(:yellow_rear)))
  hunt.play(:accuse(:broken(:yellow_rear)))
  expect hunt.ending()?.verdict == :lucky
}

test "there's one answer to a hunt" {
  var hunt = Hunt(jobs.basic(:broken(:yellow_rear)))
  hunt.play(:accuse(:broken(:strap)))
  hunt.play(:accuse(:broken(:yellow_rear)))
  hunt.play(volts_at(:junction_left))
  expect hunt.ending()?.verdict == :wrong(:broken(:strap))
  expect counts(hunt) == [7]
}

test "a repeated measurement is written down once" {
  var hunt = Hunt(jobs.basic(:broken(:yellow_rear)))
  for _ in 0..2 { hunt.play(volts_at(:junction_left)) }
  expect counts(hunt) == [7, 4]
}

test "a look at the lamps is written down only when it tells something" {
  var hunt = Hunt(jobs.basic(:broken(:strap)))
  hunt.play(:arrange(all_off))
  expect counts(hunt) == [6]

  var shorted = Hunt(jobs.basic(:shorted(:brown_harness)))
  shorted.play(:arrange(all_off.flipping(:left_turn)))
  expect counts(shorted) == [7, 5]
}

test "a new fuse blows too, until the short is unplugged" {
  var hunt = Hunt(jobs.basic(:shorted(:left_brown_pigtail)))
  expect hunt.setup.is_fuse_blown and hunt.lamps() == :lamps([:dark, :dark, :dark, :dark])
  hunt.play(:arrange(all_on))
  expect hunt.setup.is_fuse_blown
  hunt.play(:arrange(all_on.toggling(:left_lamp)))
  expect not hunt.setup.is_fuse_blown and hunt.lamps() == :lamps([:bright, :bright, :dark, :dark])
  expect hunt.notebook.suspects == [:shorted(:left_brown_pigtail), :shorted(:left_yellow_pigtail)]
}

test "whatever is done, the lamps show nothing that the notebook has missed" (
  job: Job,
  moves: List<Move>,
) {
  var hunt = Hunt(job)
  for move in moves {
    hunt.play(move)
    seen = Reading { check: Check { setup: hunt.setup, method: :look }, outcome: hunt.lamps() }
    expect seen.outcome is :lamps(_)
    expect hunt.notebook.suspects.all(suspect => fits(suspect, seen))
  }
}
