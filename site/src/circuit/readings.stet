// What the trainee can find out, by looking at the lamps or by using the meter.
import ./faults { Fault }
import ./setup { Setup }
import ./trailer { Trailer }
import ./wiring { Bulb, Point }

// Nobody can tell two faults apart by a few hundredths of a volt, so readings that are this close
// don't contradict each other.
const leeway_centivolts = 50
const leeway_deciohms = 10

const least_dim_volts = 1.5
const least_bright_volts = 10.0

// An ohmmeter sends a small current of its own, so any other voltage spoils its reading.
const least_live_volts = 0.000001

pub type Mode = volts | ohms
pub type Glow = dark | dim | bright

pub type Method = look | meter(mode: Mode, red: Point, black: Point)
pub data Check { setup: Setup, method: Method }

// `lamps` has a glow for each of Bulb.all. An ohmmeter shows `open` if no path joins its probes,
// and `powered` if there's a voltage between them.
pub type Outcome =
  | lamps(glows: List<Glow>)
  | fuse_blew
  | centivolts(Int)
  | deciohms(Int)
  | open
  | powered

pub data Reading { check: Check, outcome: Outcome }

// What a check shows on a trailer that has this fault.
pub fn outcome_of(fault: Fault, check: Check) -> Outcome {
  trailer = Trailer(fault, check.setup)
  if trailer.blows_fuse() { return :fuse_blew }
  match check.method {
    :look => :lamps(Bulb.all.map(bulb => glow_of(trailer, bulb)))
    :meter(:volts, red, black) => :centivolts(rounded(trailer.volts_between(red, black) * 100.0))
    :meter(:ohms, red, black) => read_ohms(trailer, red, black)
  }
}

// Whether a trailer with this fault could have given the reading.
pub fn fits(fault: Fault, reading: Reading) -> Bool {
  agree(outcome_of(fault, reading.check), reading.outcome)
}

pub fn agree(a: Outcome, b: Outcome) -> Bool {
  claim if a == b { result }

  match (a, b) {
    (:centivolts(x), :centivolts(y)) => (x - y).abs() <= leeway_centivolts
    (:deciohms(x), :deciohms(y)) => (x - y).abs() <= leeway_deciohms
    else => a == b
  }
}

pub fn Outcome.glow(self, bulb: Bulb) -> Glow {
  if self is :lamps(glows) { glows[Int(bulb)] } else { :dark }
}

// This goes by the current, since a burnt-out bulb has the whole battery across it.
fn glow_of(trailer: Trailer, bulb: Bulb) -> Glow {
  volts = trailer.amps_through(bulb.part).abs() * bulb.part.ohms
  if volts >= least_bright_volts {
    :bright
  } else if volts >= least_dim_volts {
    :dim
  } else {
    :dark
  }
}

fn read_ohms(trailer: Trailer, red: Point, black: Point) -> Outcome {
  if trailer.volts_between(red, black).abs() >= least_live_volts { return :powered }
  ohms = trailer.ohms_between(red, black) else return :open
  :deciohms(rounded(ohms * 10.0))
}

fn rounded(value: F64) -> Int {
  value.round().to_int() else panic("the circuit has no solution")
}
