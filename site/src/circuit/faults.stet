// Everything that can be wrong with a trailer. Each trailer has exactly one fault.
import ./wiring { Part, Point }

// A stretch of live wire that can chafe through to the frame. Each runs from one connector to the
// next, since a meter can't place a short any closer than that without cutting the wire.
pub table Run         | label: Str            | point: Point {
  green_harness       | "green harness wire"  | :junction_right
  brown_harness       | "brown harness wire"  | :junction_tail
  yellow_harness      | "yellow harness wire" | :junction_left
  right_green_pigtail | "right green pigtail" | :right_turn_contact
  right_brown_pigtail | "right brown pigtail" | :right_tail_contact
  left_brown_pigtail  | "left brown pigtail"  | :left_tail_contact
  left_yellow_pigtail | "left yellow pigtail" | :left_turn_contact
}

// A part on the current's way home, which can corrode.
pub table Ground | part: Part {
  right_ground   | :right_ground
  left_ground    | :left_ground
  right_bolt     | :right_bolt
  left_bolt      | :left_bolt
  strap          | :strap
  white_wire     | :white_wire
  white_pin      | :white_pin
  negative_cable | :negative_cable
}

pub type Fault = broken(Part) | shorted(Run) | corroded(Ground)

pub table Kind | label: Str {
  broken       | "Break"
  shorted      | "Short"
  corroded     | "Corroded ground"
}

pub const short_ohms = 0.1
pub const corrosion_ohms = 4.0

pub fn all() -> List<Fault> {
  claim every fault: Fault { result.has(fault) }

  Part.all.map(part => Fault.broken(part))
    + Run.all.map(run => Fault.shorted(run))
    + Ground.all.map(ground => Fault.corroded(ground))
}

pub fn of_kind(kind: Kind) -> List<Fault> { all().filter(fault => fault.kind() == kind) }

pub fn Fault.kind(self) -> Kind {
  match self {
    :broken(_) => :broken
    :shorted(_) => :shorted
    :corroded(_) => :corroded
  }
}

pub fn Fault.label(self) -> Text {
  match self {
    :broken(part) => "Broken {part.label}"
    :shorted(run) => "Shorted {run.label}"
    :corroded(ground) => "Corroded {ground.part.label}"
  }
}
