// The expected figures here are worked out by hand, from Ohm's law and the table of parts.
import ./model { Model }
import ./network { is_near }
import ./setup { all_off, all_on, every_setup }

const left_turn_on = all_off.flipping(:left_turn)

// With the right lamp unplugged, no current can sneak home through the tail bulbs.
const left_turn_alone = left_turn_on.toggling(:right_lamp)

// Round the left turn circuit, there are 0.12 Ω before the bulb, 6 Ω in it and 0.045 Ω after it.
const loop_ohms = 6.165

test "a sound circuit puts nearly all of the battery across its bulb" {
  trailer = Trailer(:broken(:right_turn_bulb), left_turn_alone)
  amps = 12.6 / loop_ohms
  expect is_near(trailer.amps_through(:left_turn_bulb), amps)
  expect is_near(trailer.amps_through(:negative_cable), amps)
  expect is_near(trailer.volts_between(:left_turn_contact, :left_shell), amps * 6.0)
  expect is_near(trailer.volts_between(:battery_minus, :left_shell), amps * -0.045)
}

test "a break has the whole battery across it" {
  trailer = Trailer(:broken(:yellow_rear), left_turn_on)
  expect is_near(trailer.volts_between(:junction_left, :left_turn_harness), 12.6)
  expect is_near(trailer.volts_between(:left_turn_harness, :battery_minus), 0.0)
  expect trailer.amps_through(:yellow_rear) == 0.0
}

test "corrosion drops voltage only while current flows through it" {
  loaded = Trailer(:corroded(:left_bolt), left_turn_alone)
  expect is_near(loaded.volts_between(:left_lug, :frame), 12.6 * 4.005 / (loop_ohms + 4.0))
  idle = Trailer(:corroded(:left_bolt), left_turn_alone.flipping(:left_turn))
  expect is_near(idle.volts_between(:left_lug, :frame), 0.0)
  expect is_near(idle.ohms_between(:left_lug, :frame), 4.005)
}

test "a corroded feed passes the whole battery until there's a load on it" {
  fault = Fault.corroded_feed(:yellow_rear)
  loaded = Trailer(fault, left_turn_alone)
  expect is_near(loaded.volts_between(:junction_left, :left_turn_harness), 12.6 * 8.03 / 14.165)
  unloaded = Trailer(fault, left_turn_alone.toggling(:left_lamp))
  expect is_near(unloaded.volts_between(:left_turn_harness, :battery_minus), 12.6)
}

test "touching wires feed each other" {
  lit = Trailer(:touching(:left_pigtails), left_turn_alone)
  expect is_near(lit.amps_through(:left_tail_bulb) * 24.1, lit.amps_through(:left_turn_bulb) * 6.0)
  idle = Trailer(:touching(:left_pigtails), all_off.toggling(:left_lamp))
  expect is_near(idle.ohms_between(:left_tail_contact, :left_turn_contact), 0.1 * 30.0 / 30.1)
}

test "the current that crosses between touching wires is all that the unfed bulb gets" {
  lit = Trailer(:touching(:left_pigtails), left_turn_alone)
  expect is_near(lit.amps_across(:left_pigtails), -lit.amps_through(:left_tail_bulb))
  expect lit.amps_across(:left_pigtails) < -0.5 and lit.amps_across(:brown_yellow) == 0.0
}

test "a lamp with no ground feeds back through both tail bulbs" {
  trailer = Trailer(:broken(:left_bolt), left_turn_on)
  amps = 12.6 / (loop_ohms + 2.0 * 24.05)
  expect is_near(trailer.amps_through(:left_tail_bulb), -amps)
  expect is_near(trailer.amps_through(:right_tail_bulb), amps)
}

test "an unplugged lamp is cut off from everything else" {
  trailer = Trailer(:broken(:left_ground), all_on.toggling(:left_lamp))
  expect trailer.volts_between(:battery_plus, :left_shell) == 0.0
  expect trailer.ohms_between(:left_shell, :frame) is none
  expect is_near(trailer.ohms_between(:left_turn_pigtail, :left_tail_pigtail), 30.02)
}

test "a short blows the fuse only while it's fed" {
  short = Fault.shorted(:left_yellow_pigtail)
  expect Trailer(short, left_turn_on).blows_fuse()
  expect not Trailer(short, all_on.flipping(:left_turn)).blows_fuse()
  expect not Trailer(short, all_on.toggling(:left_lamp)).blows_fuse()
  expect not Trailer(short, all_on.toggling(:trailer)).blows_fuse()
}

test "with everything on, the shorts blow the fuse and nothing else does" {
  for fault in faults.all() {
    expect Trailer(fault, all_on).blows_fuse() == (fault is :shorted(_))
  }
}

test "with any fault and setup, every voltage and current matches the model" {
  set_time_limit(120s)
  fault = each(faults.all())
  for setup in every_setup() {
    (trailer, twin) = (Trailer(fault, setup), Model(fault, setup))
    for part in Part.all {
      expect is_near(trailer.amps_through(part), twin.amps_through(part))
    }

    for high in Point.all {
      for low in Point.all {
        expect is_near(trailer.volts_between(high, low), twin.volts_between(high, low))
      }
    }
  }
}
