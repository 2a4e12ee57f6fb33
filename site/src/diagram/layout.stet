// Where everything is on the diagram. The trailer is seen from above with its hitch to the left,
// which puts its right side at the top.
import ../circuit/faults { Fault, Pair }
import ../circuit/wiring { Part, Point }

pub const width = 1200.0
pub const height = 640.0

const probe_reach = 42.0

pub data Spot { x: F64, y: F64 }

pub fn spot(x: F64, y: F64) -> Spot { Spot { x, y } }

pub table spot_of(point: Point) -> Spot {
  :battery_plus       => spot(70, 270)
  :battery_minus      => spot(70, 410)
  :fuse_in            => spot(70, 140)
  :fuse_out           => spot(170, 140)
  :switch_feed        => spot(170, 230)
  :socket_right       => spot(310, 230)
  :socket_tail        => spot(310, 290)
  :socket_left        => spot(310, 350)
  :socket_ground      => spot(310, 410)
  :plug_right         => spot(405, 230)
  :plug_tail          => spot(405, 290)
  :plug_left          => spot(405, 350)
  :plug_ground        => spot(405, 410)
  :junction_right     => spot(620, 230)
  :junction_tail      => spot(620, 290)
  :junction_left      => spot(620, 350)
  :tongue             => spot(490, 410)
  :frame              => spot(900, 320)
  :right_turn_harness => spot(765, 110)
  :right_turn_pigtail => spot(860, 110)
  :right_turn_contact => spot(950, 110)
  :right_tail_harness => spot(765, 180)
  :right_tail_pigtail => spot(860, 180)
  :right_tail_contact => spot(950, 180)
  :right_shell        => spot(1100, 145)
  :right_lug          => spot(1100, 260)
  :left_tail_harness  => spot(765, 460)
  :left_tail_pigtail  => spot(860, 460)
  :left_tail_contact  => spot(950, 460)
  :left_turn_harness  => spot(765, 530)
  :left_turn_pigtail  => spot(860, 530)
  :left_turn_contact  => spot(950, 530)
  :left_shell         => spot(1100, 495)
  :left_lug           => spot(1100, 380)
}

// Where a probe's tip is. One that's touching no point lies on the floor.
pub fn tip_at(point: Point?) -> Spot { point.map(spot_of) else spot(290, 510) }

// The test point that a probe would land on, if it were let go here.
pub fn point_near(tip: Spot) -> Point? {
  nearest = try Point.all.min_by(point => distance(spot_of(point), tip))
  if distance(spot_of(nearest), tip) <= probe_reach { nearest } else { none }
}

// A test point takes the clicks in a circle round it. Beside a connector, that circle is moved this
// far to the right, to clear the housing when it's pulled apart.
pub fn reach_shift(point: Point) -> F64 {
  pins = Part.all.filter(part => wiring.connector_of(part) is not none)
  beside = pins.first_where(pin => pin.from == point or pin.to == point) else return 0.0
  if spot_of(point).x < middle_of(beside).x { -10.0 } else { 10.0 }
}

pub type Color = red | green | brown | yellow | white

pub table color_of(part: Part) -> Color {
  :positive_cable or :feed_wire => :red
  :right_switch or :green_pin or :green_front or :green_rear => :green
  :right_turn_pin or :right_turn_lead or :right_turn_bulb => :green
  :tail_switch or :brown_pin or :brown_front or :brown_right or :brown_left => :brown
  :right_tail_pin or :right_tail_lead or :right_tail_bulb => :brown
  :left_tail_pin or :left_tail_lead or :left_tail_bulb => :brown
  :left_switch or :yellow_pin or :yellow_front or :yellow_rear => :yellow
  :left_turn_pin or :left_turn_lead or :left_turn_bulb => :yellow
  else                          => :white
}

// The corners of a part's line, in the direction of its current.
pub fn route_of(part: Part) -> List<Spot> {
  (from, to) = (spot_of(part.from), spot_of(part.to))
  match part {
    :right_switch | :tail_switch | :left_switch => bent_at(from.x, from, to)
    :green_rear | :yellow_rear => bent_at(675, from, to)
    :brown_right | :brown_left => bent_at(720, from, to)
    :right_turn_bulb | :right_tail_bulb | :left_tail_bulb | :left_turn_bulb =>
      bent_at(1065, from, to)
    :right_bolt | :left_bolt => [from, spot(from.x, to.y)]
    :strap => [spot(560, 524), spot(to.x, 524), to]
    else => [from, to]
  }
}

// Where a part's symbol is drawn.
pub fn middle_of(part: Part) -> Spot {
  (from, to) = (spot_of(part.from), spot_of(part.to))
  route = route_of(part)
  match part {
    :right_switch | :tail_switch | :left_switch => spot(240, to.y)
    :right_turn_bulb | :right_tail_bulb | :left_tail_bulb | :left_turn_bulb => spot(1012, from.y)
    else => halfway(route[route.size / 2 - 1], route[route.size / 2])
  }
}

// Where a fault's marker is drawn.
pub fn place_of(fault: Fault) -> Spot {
  match fault {
    :broken(part) => middle_of(part)
    :corroded(ground) => middle_of(ground.part)
    :corroded_feed(feed) => middle_of(feed.part)
    :shorted(run) => spot(spot_of(run.point).x - 45.0, spot_of(run.point).y)
    :touching(:green_yellow) => spot(570, 260)
    :touching(pair) => spot(spot_of(pair.from).x + 24.0, bridge_of(pair)[2].y)
  }
}

// The line that joins two touching wires, in five corners, of which the third is where they meet.
// From green to yellow it bows out, since it would seem to touch the brown wire's point.
pub fn bridge_of(pair: Pair) -> List<Spot> {
  (from, to) = (spot_of(pair.from), spot_of(pair.to))
  x = if pair == :green_yellow { from.x - 26.0 } else { from.x }
  [from, spot(x, from.y + 20.0), spot(x, halfway(from, to).y), spot(x, to.y - 20.0), to]
}

// The color of the wire that leads to a point.
pub fn color_at(point: Point) -> Color {
  color_of(Part.all.first_where(part => part.to == point) else panic("no wire leads there"))
}

// The value of a polyline's `points`.
pub fn points_text(route: [Spot]) -> Text { route.map(corner => "{corner.x},{corner.y}").join(" ") }

fn bent_at(x: F64, from: Spot, to: Spot) -> List<Spot> {
  [from, spot(x, from.y), spot(x, to.y), to]
}

fn halfway(a: Spot, b: Spot) -> Spot { spot((a.x + b.x) / 2.0, (a.y + b.y) / 2.0) }

fn distance(a: Spot, b: Spot) -> F64 { (a.x - b.x).hypot(a.y - b.y) }
