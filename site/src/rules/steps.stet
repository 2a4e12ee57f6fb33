// How to get the bench from one setup to another by hand. This goes only by the two setups, which
// the trainee can see, and never by the hidden fault.
import ../circuit/setup { Setup }
import ../circuit/wiring { Connector, Switch }

// One click on the bench.
pub type Step =
  | turn_off(Switch)
  | unplug(Connector)
  | plug_in(Connector)
  | turn_on(Switch)
  | replace_fuse

// Opening a path can't raise the current through the fuse. So with all the opening done before any
// closing, the bench never draws more than it does at the start or at the end.
const in_safe_order: List<Step> = Switch.all.map(switch => Step.turn_off(switch))
  + Connector.all.map(connector => Step.unplug(connector))
  + Connector.all.map(connector => Step.plug_in(connector))
  + Switch.all.map(switch => Step.turn_on(switch))
  + [Step.replace_fuse]

pub fn between(bench: Setup, wanted: Setup) -> List<Step> {
  // There's a step for all that has to change, and for nothing that's right already.
  claim every switch: Switch {
    result.has(:turn_off(switch)) == (bench.is_on(switch) and not wanted.is_on(switch))
      and result.has(:turn_on(switch)) == (wanted.is_on(switch) and not bench.is_on(switch))
  }

  claim every connector: Connector {
    (is_in, belongs_in) = (bench.is_plugged(connector), wanted.is_plugged(connector))
    result.has(:unplug(connector)) == (is_in and not belongs_in)
      and result.has(:plug_in(connector)) == (belongs_in and not is_in)
  }

  claim result.has(:replace_fuse) == (bench.is_fuse_blown and not wanted.is_fuse_blown)

  in_safe_order.filter(step => step.is_done_in(wanted) and not step.is_done_in(bench))
}

pub fn Step.applied_to(self, bench: Setup) -> Setup {
  if @is_done_in(bench) { return bench }
  match self {
    :turn_off(switch) | :turn_on(switch) => bench.flipping(switch)
    :unplug(connector) | :plug_in(connector) => bench.toggling(connector)
    :replace_fuse => Setup { ..bench, is_fuse_blown: false }
  }
}

fn Step.is_done_in(self, setup: Setup) -> Bool {
  match self {
    :turn_off(switch) => not setup.is_on(switch)
    :unplug(connector) => not setup.is_plugged(connector)
    :plug_in(connector) => setup.is_plugged(connector)
    :turn_on(switch) => setup.is_on(switch)
    :replace_fuse => not setup.is_fuse_blown
  }
}
