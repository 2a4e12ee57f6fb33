// Everything that can be wrong with a trailer. Each trailer has exactly one fault.
import ./wiring { Part, Point }

// A stretch of live wire that can chafe through to the frame. Each runs from one connector to the
// next, since a meter can't place a short any closer than that without cutting the wire.
pub table Run         | label: Str            | point: Point {
  green_harness       | "green harness wire"  | :junction_right
  brown_harness       | "brown harness wire"  | :junction_tail
  yellow_harness      | "yellow harness wire" | :junction_left
  right_green_pigtail | "right green pigtail" | :right_turn_contact
  right_brown_pigtail | "right brown pigtail" | :right_tail_contact
  left_brown_pigtail  | "left brown pigtail"  | :left_tail_contact
  left_yellow_pigtail | "left yellow pigtail" | :left_turn_contact
}

// A part on the current's way home, which can corrode.
pub table Ground | part: Part {
  right_ground   | :right_ground
  left_ground    | :left_ground
  right_bolt     | :right_bolt
  left_bolt      | :left_bolt
  strap          | :strap
  white_wire     | :white_wire
  white_pin      | :white_pin
  negative_cable | :negative_cable
}

// A part on the current's way out, which can corrode. Bulbs and the fuse don't.
pub table Feed    | part: Part {
  positive_cable  | :positive_cable
  feed_wire       | :feed_wire
  right_switch    | :right_switch
  tail_switch     | :tail_switch
  left_switch     | :left_switch
  green_pin       | :green_pin
  brown_pin       | :brown_pin
  yellow_pin      | :yellow_pin
  green_front     | :green_front
  brown_front     | :brown_front
  yellow_front    | :yellow_front
  green_rear      | :green_rear
  brown_right     | :brown_right
  brown_left      | :brown_left
  yellow_rear     | :yellow_rear
  right_turn_pin  | :right_turn_pin
  right_tail_pin  | :right_tail_pin
  left_tail_pin   | :left_tail_pin
  left_turn_pin   | :left_turn_pin
  right_turn_lead | :right_turn_lead
  right_tail_lead | :right_tail_lead
  left_tail_lead  | :left_tail_lead
  left_turn_lead  | :left_turn_lead
}

// Two wires that lie side by side, and can chafe through to each other between these points.
pub table Pair   | label: Str                       | from: Point         | to: Point {
  green_brown    | "Green and brown harness wires"  | :junction_right     | :junction_tail
  green_yellow   | "Green and yellow harness wires" | :junction_right     | :junction_left
  brown_yellow   | "Brown and yellow harness wires" | :junction_tail      | :junction_left
  right_pigtails | "Right pigtails"                 | :right_turn_contact | :right_tail_contact
  left_pigtails  | "Left pigtails"                  | :left_tail_contact  | :left_turn_contact
}

pub type Fault =
  | broken(Part)
  | shorted(Run)
  | corroded(Ground)
  | corroded_feed(Feed)
  | touching(Pair)

pub table Kind  | label: Str {
  broken        | "Break"
  shorted       | "Short"
  corroded      | "Corroded ground"
  corroded_feed | "Corroded feed"
  touching      | "Wires touching"
}

pub const short_ohms = 0.1
pub const touch_ohms = 0.1
pub const ground_corrosion_ohms = 4.0
pub const feed_corrosion_ohms = 8.0

pub fn all() -> List<Fault> {
  claim every fault: Fault { result.has(fault) }

  Part.all.map(part => Fault.broken(part))
    + Run.all.map(run => Fault.shorted(run))
    + Ground.all.map(ground => Fault.corroded(ground))
    + Feed.all.map(feed => Fault.corroded_feed(feed))
    + Pair.all.map(pair => Fault.touching(pair))
}

pub fn of_kind(kind: Kind) -> List<Fault> { all().filter(fault => fault.kind() == kind) }

pub fn Fault.kind(self) -> Kind {
  match self {
    :broken(_) => :broken
    :shorted(_) => :shorted
    :corroded(_) => :corroded
    :corroded_feed(_) => :corroded_feed
    :touching(_) => :touching
  }
}

pub fn Fault.label(self) -> Text {
  match self {
    :broken(part) => "Broken {part.label}"
    :shorted(run) => "Shorted {run.label}"
    :corroded(ground) => "Corroded {ground.part.label}"
    :corroded_feed(feed) => "Corroded {feed.part.label}"
    :touching(pair) => "{pair.label} touching"
  }
}
