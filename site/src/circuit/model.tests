// A second trailer, to hold the real one's readings to. It takes only names from the real code, and
// has its own wiring, figures and arithmetic. Keep it that way, or one slip would change both.
//
// The real one solves equations for the points' voltages. This one solves none. It keeps the
// resistance between every two points up to date while it solders in one piece after another.
import big { Integer }
import ./faults { Fault, Ground, Pair, Run }
import ./readings { Glow, Method, Outcome }
import ./setup { Setup }
import ./wiring { Part, Point }

// Parts in a row, each with its milliohms and the point that it leads to.
data Strand { start: Point, parts: List<(Part, Int, Point)> }

const strands: List<Strand> = [
  Strand { start: :battery_plus, parts: [(:positive_cable, 5, :fuse_in)] },
  Strand { start: :fuse_out, parts: [(:feed_wire, 5, :switch_feed)] },
  Strand {
    start: :switch_feed,
    parts: [
      (:right_switch, 10, :socket_right),
      (:green_pin, 10, :plug_right),
      (:green_front, 20, :junction_right),
      (:green_rear, 30, :right_turn_harness),
      (:right_turn_pin, 10, :right_turn_pigtail),
      (:right_turn_lead, 10, :right_turn_contact),
      (:right_turn_bulb, 6000, :right_shell),
      (:right_ground, 10, :right_lug),
      (:right_bolt, 5, :frame),
    ],
  },
  Strand {
    start: :switch_feed,
    parts: [
      (:left_switch, 10, :socket_left),
      (:yellow_pin, 10, :plug_left),
      (:yellow_front, 20, :junction_left),
      (:yellow_rear, 30, :left_turn_harness),
      (:left_turn_pin, 10, :left_turn_pigtail),
      (:left_turn_lead, 10, :left_turn_contact),
      (:left_turn_bulb, 6000, :left_shell),
      (:left_ground, 10, :left_lug),
      (:left_bolt, 5, :frame),
    ],
  },
  Strand {
    start: :switch_feed,
    parts: [
      (:tail_switch, 10, :socket_tail),
      (:brown_pin, 10, :plug_tail),
      (:brown_front, 20, :junction_tail),
      (:brown_right, 30, :right_tail_harness),
      (:right_tail_pin, 10, :right_tail_pigtail),
      (:right_tail_lead, 10, :right_tail_contact),
      (:right_tail_bulb, 24000, :right_shell),
    ],
  },
  Strand {
    start: :junction_tail,
    parts: [
      (:brown_left, 30, :left_tail_harness),
      (:left_tail_pin, 10, :left_tail_pigtail),
      (:left_tail_lead, 10, :left_tail_contact),
      (:left_tail_bulb, 24000, :left_shell),
    ],
  },
  Strand {
    start: :frame,
    parts: [
      (:strap, 5, :tongue), (:white_wire, 10, :plug_ground), (:white_pin, 10, :socket_ground),
      (:negative_cable, 5, :battery_minus),
    ],
  },
]

fn is_parted(part: Part, setup: Setup) -> Bool {
  match part {
    :right_switch => not setup.is_on(:right_turn)
    :tail_switch => not setup.is_on(:tail)
    :left_switch => not setup.is_on(:left_turn)
    :green_pin | :brown_pin | :yellow_pin | :white_pin => not setup.is_plugged(:trailer)
    :right_turn_pin | :right_tail_pin => not setup.is_plugged(:right_lamp)
    :left_turn_pin | :left_tail_pin => not setup.is_plugged(:left_lamp)
    else => false
  }
}

table chafed_point(run: Run) -> Point {
  :green_harness       => :junction_right
  :brown_harness       => :junction_tail
  :yellow_harness      => :junction_left
  :right_green_pigtail => :right_turn_contact
  :right_brown_pigtail => :right_tail_contact
  :left_brown_pigtail  => :left_tail_contact
  :left_yellow_pigtail => :left_turn_contact
}

table touching_points(pair: Pair) -> (Point, Point) {
  :green_brown    => (:junction_right, :junction_tail)
  :green_yellow   => (:junction_right, :junction_left)
  :brown_yellow   => (:junction_tail, :junction_left)
  :right_pigtails => (:right_tail_contact, :right_turn_contact)
  :left_pigtails  => (:left_tail_contact, :left_turn_contact)
}

data Piece { part: Part, from: Point, to: Point, ohms: F64 }

// The parts that can carry current.
fn pieces_of(fault: Fault?, setup: Setup) -> List<Piece> {
  var pieces = List<Piece>()
  for strand in strands {
    var from = strand.start
    for (part, milliohms, to) in strand.parts {
      rust = match fault {
        some(:corroded(ground)) if ground.name == part.name => 4.0
        some(:corroded_feed(feed)) if feed.name == part.name => 8.0
        else => 0.0
      }

      if fault != :broken(part) and not is_parted(part, setup) {
        pieces.push(Piece { part, from, to, ohms: F64(milliohms) / 1000.0 + rust })
      }

      from = to
    }
  }

  pieces
}

// The resistance between every two points that a path joins.
data Mesh { rows: List<List<F64?>> }

fn Mesh.new() -> Mesh {
  Mesh { rows: Point.all.map(a => Point.all.map(b => if a == b { some(0.0) } else { none })) }
}

fn Mesh.joins(self, a: Point, b: Point) -> Bool { @rows[Int(a)][Int(b)] is not none }

fn Mesh.ohms(self, a: Point, b: Point) -> F64 {
  @rows[Int(a)][Int(b)] else panic("there's no path")
}

fn Mesh.island_of(self, point: Point) -> List<Point> {
  Point.all.filter(other => @joins(point, other))
}

// How far `high` is above `low` when one amp goes in at `from` and out at `to`.
fn Mesh.volts_per_amp(self, from: Point, to: Point, high: Point, low: Point) -> F64 {
  (@ohms(high, to) + @ohms(low, from) - @ohms(high, from) - @ohms(low, to)) / 2.0
}

// A piece between two islands is in series with both. One that closes a loop takes a share of any
// current, by Thévenin's theorem.
fn Mesh.solder(edit self, from: Point, to: Point, ohms: F64) {
  var changes = List<(Point, Point, F64)>()
  (near, far) = (@island_of(from), @island_of(to))
  for a in near {
    for b in far {
      between = if @joins(from, to) {
        across = @volts_per_amp(a, b, from, to)
        @ohms(a, b) - across * across / (@ohms(from, to) + ohms)
      } else {
        @ohms(a, from) + ohms + @ohms(to, b)
      }

      changes.push((a, b, between))
    }
  }

  for (a, b, between) in changes {
    @rows[Int(a)][Int(b)] = between
    @rows[Int(b)][Int(a)] = between
  }
}

// A piece, the fuse, a chafed place or the battery's own resistance.
data Joint { from: Point, to: Point, ohms: F64 }

// Each point's voltage, times some factor that they share, or none if it's floating. These are
// whole numbers with nothing rounded, so two are equal just when there's no voltage between their
// points.
//
// The joints that close no loop make a tree, whose sums of milliohms are exact. Thévenin's theorem
// then adds the others one at a time, and multiplies through where it would divide.
fn exact_levels(joints: [Joint]) -> List<Integer?> {
  var tree = Mesh(), closers = List<Joint>()
  for joint in joints {
    if tree.joins(joint.from, joint.to) {
      closers.push(joint)
    } else {
      tree.solder(joint.from, joint.to, (joint.ohms * 1000.0).round())
    }
  }

  closers.retain(joint => tree.joins(joint.from, :battery_minus))
  island = tree.island_of(:battery_minus)
  loops = closers.map(joint => (joint.from, joint.to))

  // A row is a place to measure across, and a column is a place to drive a current through.
  drives = loops + [(Point.battery_plus, Point.battery_minus)]
  gauges = loops + island.map(point => (point, Point.battery_minus))
  var rows = gauges.map(((high, low)) => {
    drives.map(((from, to)) => whole_number(tree.volts_per_amp(from, to, high, low)))
  })

  for at, joint in closers {
    rows[at][at] = rows[at][at].add(whole_number(joint.ohms * 1000.0))
  }

  for at in 0..closers.size {
    for row in at + 1..rows.size {
      for column in at + 1..drives.size {
        rows[row][column] =
          rows[row][column].mul(rows[at][at]).sub(rows[row][at].mul(rows[at][column]))
      }
    }
  }

  Point.all.map(point => island.find(point).map(at => rows[loops.size + at][loops.size]))
}

fn whole_number(value: F64) -> Integer {
  if (value - value.round()).abs() > 0.000001 { panic("a resistance isn't in whole milliohms") }
  Integer.from_float(value.round()) else panic("that's no number")
}

// `load` is all but the battery, and `whole` has the battery's own resistance too.
pub type Model {
  pieces: List<Piece>,
  load: Mesh,
  whole: Mesh,
  battery_amps: F64,
  levels: List<Integer?>,
}

// With no fault, it's a sound trailer.
pub fn Model.new(fault: Fault?, setup: Setup) -> Model {
  pieces = pieces_of(fault, setup)
  var joints = List<Joint>()
  if not setup.is_fuse_blown {
    joints.push(Joint { from: :fuse_in, to: :fuse_out, ohms: 0.01 })
  }

  for piece in pieces {
    joints.push(Joint { from: piece.from, to: piece.to, ohms: piece.ohms })
  }

  if fault is some(:shorted(run)) {
    joints.push(Joint { from: chafed_point(run), to: :frame, ohms: 0.1 })
  }

  if fault is some(:touching(pair)) {
    (from, to) = touching_points(pair)
    joints.push(Joint { from, to, ohms: 0.1 })
  }

  var load = Mesh()
  for joint in joints { load.solder(joint.from, joint.to, joint.ohms) }
  battery = Joint { from: :battery_plus, to: :battery_minus, ohms: 0.01 }
  var whole = copy load
  whole.solder(battery.from, battery.to, battery.ohms)
  battery_amps = if load.joins(:battery_plus, :battery_minus) {
    12.6 / (0.01 + load.ohms(:battery_plus, :battery_minus))
  } else {
    0.0
  }

  Model { pieces, load, whole, battery_amps, levels: exact_levels(joints + [battery]) }
}

pub fn Model.has_voltage(self, a: Point, b: Point) -> Bool {
  @levels[Int(a)] is some(one) and @levels[Int(b)] is some(other) and one != other
}

pub fn Model.volts_between(self, high: Point, low: Point) -> F64 {
  if not @whole.joins(high, :battery_plus) or not @whole.joins(low, :battery_plus) { return 0.0 }
  if @battery_amps > 0.0 {
    return @battery_amps * @load.volts_per_amp(:battery_plus, :battery_minus, high, low)
  }

  // With no current, each point is at the voltage of the terminal that it's joined to.
  if @load.joins(high, low) { return 0.0 }
  if @load.joins(high, :battery_plus) { 12.6 } else { -12.6 }
}

pub fn Model.amps_through(self, part: Part) -> F64 {
  piece = @pieces.first_where(piece => piece.part == part) else return 0.0
  @volts_between(piece.from, piece.to) / piece.ohms
}

pub fn Model.shows(self, method: Method) -> Outcome {
  // All of the battery's current goes through the fuse.
  if @battery_amps > 10.0 { return :fuse_blew }
  match method {
    :look => {
      bulbs = [Part.right_turn_bulb, :right_tail_bulb, :left_tail_bulb, :left_turn_bulb]
      :lamps(bulbs.map(bulb => @glow_of(bulb)))
    }
    :meter(:volts, red, black) => :centivolts(digits(@volts_between(red, black) * 100.0))
    :meter(:ohms, red, black) => {
      if @has_voltage(red, black) { return :powered }
      if @whole.joins(red, black) {
        :deciohms(digits(@whole.ohms(red, black) * 10.0))
      } else {
        :open
      }
    }
  }
}

fn Model.glow_of(self, bulb: Part) -> Glow {
  filament = @pieces.first_where(piece => piece.part == bulb) else return :dark
  volts = @volts_between(filament.from, filament.to).abs()
  if volts < 1.5 { return :dark }
  if volts < 10.0 { :dim } else { :bright }
}

// A half goes away from zero, even if the arithmetic has left it a hair short.
fn digits(value: F64) -> Int {
  if value < 0.0 { return -digits(-value) }
  (value + 0.500000001).floor().to_int() else panic("that's no number")
}
