// How the switches, the connectors and the fuse stand. The trainee can see all of it.
import ./wiring { Connector, Part, Switch }

pub data Setup {
  switches_on: [Bool; 3],
  connectors_plugged: [Bool; 3] = [true; 3],
  is_fuse_blown: Bool = false,
}

pub const all_on = Setup { switches_on: [true; 3] }
pub const all_off = Setup { switches_on: [false; 3] }

pub fn only_on(switch: Switch) -> Setup { all_off.flipping(switch) }

pub fn Setup.is_on(self, switch: Switch) -> Bool { @switches_on[Int(switch)] }

pub fn Setup.is_plugged(self, connector: Connector) -> Bool { @connectors_plugged[Int(connector)] }

pub fn Setup.flipping(self, switch: Switch) -> Setup {
  claim every other: Switch { (result.is_on(other) != @is_on(other)) == (other == switch) }
  claim result == Setup { ..self, switches_on: result.switches_on }

  var changed = self
  changed.switches_on[Int(switch)] = not @is_on(switch)
  changed
}

// Unplugs the connector, or plugs it back in.
pub fn Setup.toggling(self, connector: Connector) -> Setup {
  claim every other: Connector {
    (result.is_plugged(other) != @is_plugged(other)) == (other == connector)
  }

  claim result == Setup { ..self, connectors_plugged: result.connectors_plugged }

  var changed = self
  changed.connectors_plugged[Int(connector)] = not @is_plugged(connector)
  changed
}

// Whether the part is a switch that's off, or a pin of a connector that's unplugged.
pub fn Setup.opens(self, part: Part) -> Bool {
  if wiring.connector_of(part) is some(connector) { return not @is_plugged(connector) }
  Switch.all.any(switch => switch.part == part and not @is_on(switch))
}
