// What the trainee can find out, by looking at the lamps or by using the meter.
import ./faults { Fault }
import ./setup { Setup }
import ./trailer { Trailer }
import ./wiring { Bulb, Point }

// Nobody can tell two faults apart by a few hundredths of a volt, so readings that are this close
// don't contradict each other.
const leeway_centivolts = 50
const leeway_deciohms = 10

const least_dim_volts = 1.5
const least_bright_volts = 10.0

// An ohmmeter sends a small current of its own, so any other voltage spoils its reading, however
// small. The smallest that any trailer has is 1.3e-10 V, and where there's none, the solver's
// rounding errors come to 2e-11 V at most. readings.tests tries every case.
const least_live_volts = 5e-11

// This is more than the solver's rounding errors come to, as a fraction of the meter's last digit.
const hair = 0.0000001

pub type Mode = volts | ohms
pub type Glow = dark | dim | bright

pub type Method = look | meter(mode: Mode, red: Point, black: Point)
pub data Check { setup: Setup, method: Method }

// `lamps` has a glow for each of Bulb.all. An ohmmeter shows `open` if no path joins its probes,
// and `powered` if there's a voltage between them.
pub type Outcome =
  | lamps(glows: List<Glow>)
  | fuse_blew
  | centivolts(Int)
  | deciohms(Int)
  | open
  | powered

pub data Reading { check: Check, outcome: Outcome }

const all_dark: Outcome = :lamps(Bulb.all.map(_ => Glow.dark))

// What a check shows on a trailer that has this fault.
pub fn outcome_of(fault: Fault, check: Check) -> Outcome {
  claim (result == :fuse_blew)
    == (not check.setup.is_fuse_blown and Trailer(fault, check.setup).blows_fuse())
  claim if check.method == :look { result is :lamps(_) | :fuse_blew }
  claim if check.method == :look and check.setup.is_fuse_blown { result == all_dark }

  // Every lamp is fed through the fuse.
  if check.method == :look and check.setup.is_fuse_blown { return all_dark }
  trailer = Trailer(fault, check.setup)
  if trailer.blows_fuse() { return :fuse_blew }
  match check.method {
    :look => :lamps(Bulb.all.map(bulb => glow_of(trailer, bulb)))
    :meter(:volts, red, black) => :centivolts(rounded(trailer.volts_between(red, black) * 100.0))
    :meter(:ohms, red, black) => read_ohms(trailer, red, black)
  }
}

// How the lamps look on a trailer that has nothing wrong with it.
pub fn sound_lamps(setup: Setup) -> Outcome {
  is_fed = not setup.is_fuse_blown and setup.is_plugged(:trailer)
  :lamps(Bulb.all.map(bulb => {
    is_lit = is_fed and setup.is_on(bulb.switch) and setup.is_plugged(bulb.lamp)
    if is_lit { Glow.bright } else { Glow.dark }
  }))
}

// Whether a trailer with this fault could have given the reading.
pub fn fits(fault: Fault, reading: Reading) -> Bool {
  claim result == not contradict(outcome_of(fault, reading.check), reading.outcome)

  agree(outcome_of(fault, reading.check), reading.outcome)
}

pub fn agree(a: Outcome, b: Outcome) -> Bool {
  claim if a == b { result }
  claim result == not contradict(a, b)

  match (a, b) {
    (:centivolts(x), :centivolts(y)) => (x - y).abs() <= leeway_centivolts
    (:deciohms(x), :deciohms(y)) => (x - y).abs() <= leeway_deciohms
    else => a == b
  }
}

// Two outcomes contradict each other if they differ by more than half a volt or one ohm, in any
// bulb's glow, or in kind. This has its own figures, so that a slip in the leeways can't change it.
spec fn contradict(a: Outcome, b: Outcome) -> Bool {
  match (a, b) {
    (:centivolts(x), :centivolts(y)) => x > y + 50 or y > x + 50
    (:deciohms(x), :deciohms(y)) => x > y + 10 or y > x + 10
    (:lamps(these), :lamps(those)) => these != those
    (:fuse_blew, :fuse_blew) | (:open, :open) | (:powered, :powered) => false
    else => true
  }
}

// Whatever the leeways are, they can't blur what the field guide teaches: a live wire against a
// dead one, and a short or a sound wire against corrosion or a bulb.
pub proof fn plain_clues_count(low: i32, high: i32) {
  claim if low <= 100 and high >= 1100 { not agree(:centivolts(low), :centivolts(high)) }
  claim if low <= 5 and high >= 40 { not agree(:deciohms(low), :deciohms(high)) }
}

// If a check would clear one fault when the other is true, it would do so the other way round too.
pub proof fn agreement_is_mutual(a: Outcome, b: Outcome) {
  claim contradict(a, b) == contradict(b, a)
}

pub fn Outcome.glow(self, bulb: Bulb) -> Glow {
  if self is :lamps(glows) { glows[Int(bulb)] } else { :dark }
}

// This goes by the current, since a burnt-out bulb has the whole battery across it.
fn glow_of(trailer: Trailer, bulb: Bulb) -> Glow {
  volts = trailer.amps_through(bulb.part).abs() * bulb.part.ohms
  if volts >= least_bright_volts {
    :bright
  } else if volts >= least_dim_volts {
    :dim
  } else {
    :dark
  }
}

fn is_live(trailer: Trailer, red: Point, black: Point) -> Bool {
  trailer.volts_between(red, black).abs() >= least_live_volts
}

fn read_ohms(trailer: Trailer, red: Point, black: Point) -> Outcome {
  if is_live(trailer, red, black) { return :powered }
  ohms = trailer.ohms_between(red, black) else return :open
  :deciohms(rounded(ohms * 10.0))
}

// Many sound wires are exactly halfway between two digits, as 0.05 Ω is. They all go away from
// zero, or else rounding errors would decide, and those depend on a fault that's somewhere else.
fn rounded(value: F64) -> Int {
  nudged = if value < 0.0 { value - hair } else { value + hair }
  nudged.round().to_int() else panic("the circuit has no solution")
}
