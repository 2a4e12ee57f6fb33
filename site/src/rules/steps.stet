// What a suggestion lists, and in what order. This goes only by the bench and the meter, which the
// trainee can see, and never by the hidden fault.
import ../circuit/readings { Check, Mode }
import ../circuit/setup { Setup }
import ../circuit/wiring { Connector, Point, Switch }

// Picking up a probe isn't a step, since each step names the probe that it moves.
pub type Step =
  | change(Change)
  | turn_dial(Mode)
  | move_black(Point)
  | take_reading(mode: Mode, red: Point, black: Point)
  | watch_lamps

// One click on the bench.
pub type Change =
  | turn_off(Switch)
  | unplug(Connector)
  | plug_in(Connector)
  | turn_on(Switch)
  | replace_fuse

// All that's left to do to make a check, with the bench, the dial and the black probe as they are.
// The meter reads as soon as the red probe touches down, so the rest of it is set first.
pub fn to_make(check: Check, bench: Setup, dial: Mode, black_on: Point) -> List<Step> {
  var steps = changes_between(bench, check.setup).map(change => Step.change(change))
  match check.method {
    :look => steps.push(:watch_lamps)
    :meter(mode, red, black) => {
      if dial != mode { steps.push(:turn_dial(mode)) }
      if black_on != black { steps.push(:move_black(black)) }
      steps.push(:take_reading(mode, red, black))
    }
  }

  steps
}

// Opening a path can't raise the current through the fuse. So with all the opening done before any
// closing, the bench never draws more than it does at the start or at the end.
const in_safe_order: List<Change> = Switch.all.map(switch => Change.turn_off(switch))
  + Connector.all.map(connector => Change.unplug(connector))
  + Connector.all.map(connector => Change.plug_in(connector))
  + Switch.all.map(switch => Change.turn_on(switch))
  + [Change.replace_fuse]

pub fn changes_between(bench: Setup, wanted: Setup) -> List<Change> {
  // It has all that has to change, and nothing that's right already.
  claim every switch: Switch {
    result.has(:turn_off(switch)) == (bench.is_on(switch) and not wanted.is_on(switch))
      and result.has(:turn_on(switch)) == (wanted.is_on(switch) and not bench.is_on(switch))
  }

  claim every connector: Connector {
    (is_in, belongs_in) = (bench.is_plugged(connector), wanted.is_plugged(connector))
    result.has(:unplug(connector)) == (is_in and not belongs_in)
      and result.has(:plug_in(connector)) == (belongs_in and not is_in)
  }

  claim result.has(:replace_fuse) == (bench.is_fuse_blown and not wanted.is_fuse_blown)

  in_safe_order.filter(change => change.is_done_in(wanted) and not change.is_done_in(bench))
}

pub fn Change.applied_to(self, bench: Setup) -> Setup {
  if @is_done_in(bench) { return bench }
  match self {
    :turn_off(switch) | :turn_on(switch) => bench.flipping(switch)
    :unplug(connector) | :plug_in(connector) => bench.toggling(connector)
    :replace_fuse => Setup { ..bench, is_fuse_blown: false }
  }
}

fn Change.is_done_in(self, setup: Setup) -> Bool {
  match self {
    :turn_off(switch) => not setup.is_on(switch)
    :unplug(connector) => not setup.is_plugged(connector)
    :plug_in(connector) => setup.is_plugged(connector)
    :turn_on(switch) => setup.is_on(switch)
    :replace_fuse => not setup.is_fuse_blown
  }
}
