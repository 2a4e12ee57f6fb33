// The electricity in a trailer that has a given fault and setup.
import ./faults { Fault, Pair }
import ./network { Link, Network }
import ./setup { Setup }
import ./wiring { Part, Point, battery_ohms, battery_volts, fuse_amps, fuse_ohms }

pub type Trailer { fault: Fault, setup: Setup, network: Network, volts: List<F64?> }

pub fn Trailer.new(fault: Fault, setup: Setup) -> Trailer {
  network = Network { node_count: Point.all.size, links: links_of(fault, setup) }

  // By Norton's theorem, a battery is a current source with its own resistance across it.
  amps = battery_volts / battery_ohms
  volts = network.drive(amps, Int(Point.battery_plus), Int(Point.battery_minus))
  Trailer { fault, setup, network, volts }
}

// How far `high` is above `low`. No current can pass through a meter to a floating point, so that
// reads as zero.
pub fn Trailer.volts_between(self, high: Point, low: Point) -> F64 {
  (some(above), some(below)) = (@volts[Int(high)], @volts[Int(low)]) else return 0.0
  above - below
}

pub fn Trailer.ohms_between(self, a: Point, b: Point) -> F64? {
  @network.ohms_between(Int(a), Int(b))
}

// This is negative where the current runs backward.
pub fn Trailer.amps_through(self, part: Part) -> F64 {
  ohms = resistance(part, @fault, @setup) else return 0.0
  @volts_between(part.from, part.to) / ohms
}

// The current that crosses between two wires, from the pair's first to its second.
pub fn Trailer.amps_across(self, pair: Pair) -> F64 {
  if @fault != :touching(pair) { return 0.0 }
  @volts_between(pair.from, pair.to) / faults.touch_ohms
}

pub fn Trailer.blows_fuse(self) -> Bool {
  not @setup.is_fuse_blown and @volts_between(:fuse_in, :fuse_out) / fuse_ohms > fuse_amps
}

fn links_of(fault: Fault, setup: Setup) -> List<Link> {
  var links: List<Link> = [link(:battery_plus, :battery_minus, battery_ohms)]
  if not setup.is_fuse_blown { links.push(link(:fuse_in, :fuse_out, fuse_ohms)) }
  if fault is :shorted(run) { links.push(link(run.point, :frame, faults.short_ohms)) }
  if fault is :touching(pair) { links.push(link(pair.from, pair.to, faults.touch_ohms)) }
  for part in Part.all {
    if resistance(part, fault, setup) is some(ohms) { links.push(link(part.from, part.to, ohms)) }
  }

  links
}

fn link(from: Point, to: Point, ohms: F64) -> Link { Link { from: Int(from), to: Int(to), ohms } }

// This is none for a part that's open.
fn resistance(part: Part, fault: Fault, setup: Setup) -> F64? {
  if setup.opens(part) { return none }
  match fault {
    :broken(broken) if broken == part => none
    :corroded(ground) if ground.part == part => part.ohms + faults.ground_corrosion_ohms
    :corroded_feed(feed) if feed.part == part => part.ohms + faults.feed_corrosion_ohms
    else => part.ohms
  }
}
