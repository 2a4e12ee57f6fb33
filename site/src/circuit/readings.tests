import ./model { Model }
import ./setup { all_off, all_on, every_setup }

fn look(fault: Fault, setup: Setup) -> Outcome { outcome_of(fault, Check { setup, method: :look }) }

fn measure(fault: Fault, setup: Setup, mode: Mode, red: Point, black: Point) -> Outcome {
  outcome_of(fault, Check { setup, method: :meter(mode, red, black) })
}

test "the lamps show the classic symptoms" {
  expect look(:broken(:yellow_rear), all_on) == :lamps([:bright, :bright, :bright, :dark])
  expect look(:broken(:brown_front), all_on) == :lamps([:bright, :dark, :dark, :bright])
  expect look(:corroded(:right_bolt), all_on) == :lamps([:dim, :dim, :bright, :bright])
  expect look(:corroded(:strap), all_on) == :lamps([:dim, :dim, :dim, :dim])
  expect look(:broken(:left_bolt), all_off.flipping(:left_turn))
    == :lamps([:dark, :dim, :dim, :dark])
  expect look(:shorted(:brown_harness), all_on) == :fuse_blew
}

test "in any setup, a sound trailer's lamps match the model with no fault" {
  for setup in every_setup() { expect sound_lamps(setup) == Model(none, setup).shows(:look) }
}

test "the ohmmeter needs the power off" {
  fault = Fault.broken(:yellow_rear)
  expect measure(fault, all_on, :ohms, :junction_left, :left_turn_harness) == :powered
  expect measure(fault, all_off, :ohms, :junction_left, :left_turn_harness) == :open
  expect measure(fault, all_off, :ohms, :plug_left, :junction_left) == :deciohms(0)
  expect measure(fault, all_off, :ohms, :left_turn_contact, :left_shell) == :deciohms(60)
}

test "readings agree to within half a volt or one ohm" {
  expect agree(:centivolts(1260), :centivolts(1210))
  expect not agree(:centivolts(1209), :centivolts(1260))
  expect agree(:deciohms(0), :deciohms(10))
  expect not agree(:deciohms(11), :deciohms(0))
  expect not agree(:deciohms(0), :open)
}

test "a sound wire of 0.05 Ω reads the same both ways round, wherever else the break is" {
  fault = each(Fault.broken(:green_pin), :broken(:right_turn_pin), :broken(:right_turn_lead))
  expect measure(fault, all_off, :ohms, :plug_right, :right_turn_harness) == :deciohms(1)
  expect measure(fault, all_off, :ohms, :right_turn_harness, :plug_right) == :deciohms(1)
}

test "swapping the probes negates a voltage and leaves a resistance" (
  fault: Fault,
  setup: Setup,
  a: Point,
  b: Point,
) {
  expect measure(fault, setup, :ohms, a, b) == measure(fault, setup, :ohms, b, a)
  if measure(fault, setup, :volts, a, b) is :centivolts(forward) {
    expect forward.abs() <= 1260
    expect measure(fault, setup, :volts, b, a) == :centivolts(-forward)
  }
}

// Compares the lamps in every setup, and the meter on `pair_count` pairs of points in each. A setup
// takes up the pairs where the one before it left off.
fn expect_model_readings(fault: Fault, pair_count: Int) {
  pairs = Point.all.flat_map(red => Point.all.map(black => (red, black)))
  for number, setup in every_setup() {
    twin = Model(fault, setup)
    expect look(fault, setup) == twin.shows(:look)
    for turn in number * pair_count..(number + 1) * pair_count {
      // This stride reaches all 34 × 34 pairs, and moves both probes each time.
      (red, black) = pairs[turn * 105 % pairs.size]
      for mode in Mode.all {
        expect measure(fault, setup, mode, red, black) == twin.shows(:meter(mode, red, black))
      }
    }
  }
}

// That's every pair of points with each fault. slow/every_reading.sh has them all in each setup.
test "with any fault and setup, the lamps, the fuse and the meter match the model" {
  set_time_limit(120s)
  expect_model_readings(each(faults.all()), 10)
}

// The model's arithmetic is exact here. If a change to the circuit fails this, look at whether any
// `least_live_volts` still lies between the solver's errors and the smallest true voltage.
test "with any fault and setup, two points are live just when there's any voltage between them" {
  set_time_limit(120s)
  fault = each(faults.all())
  for setup in every_setup() {
    (trailer, twin) = (Trailer(fault, setup), Model(fault, setup))
    for red in Point.all {
      for black in Point.all {
        expect is_live(trailer, red, black) == twin.has_voltage(red, black)
      }
    }
  }
}
