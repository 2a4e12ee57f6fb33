// The wiring diagram, which is also where the trainee works the switches and connectors.
import ../circuit/readings { Outcome }
import ../circuit/setup { Setup }
import ../circuit/wiring { Bulb, Connector, Part, Switch }
import ./frame { Frame }
import ./landmarks
import ./layout
import ./parts { BulbSymbol, ConnectorSymbol, FuseSymbol, SwitchSymbol, Wire }
import ./scenery { Fittings, Scenery }

pub view Diagram(
  setup: Setup,
  lamps: Outcome,
  is_disabled: Bool = false,
  on.arrange: Setup,
  on_wires: view() = view() {},
  children: view(),
) {
  <Frame is_disabled={is_disabled}>
    <svg
      id={landmarks.diagram_id}
      viewBox="0 0 {layout.width} {layout.height}"
      role="group"
      aria-label="Wiring diagram"
    >
      <Scenery/>
      for part in Part.all {
        is_pulled = wiring.connector_of(part) is not none and setup.opens(part)
        if not is_pulled {
          <Wire color={layout.color_of(part)} route={layout.route_of(part)}/>
        }
      }
      <Fittings/>
      on_wires()
      for bulb in Bulb.all { <BulbSymbol bulb={bulb} glow={lamps.glow(bulb)}/> }
      <Controls setup={setup} is_disabled={is_disabled} on.arrange={on.arrange(value)}/>
      children()
    </svg>
  </Frame>
}

view Controls(setup: Setup, is_disabled: Bool, on.arrange: Setup) {
  <FuseSymbol
    is_blown={setup.is_fuse_blown}
    is_disabled={is_disabled}
    on.press={on.arrange(Setup { ..setup, is_fuse_blown: false })}
  />
  for switch in Switch.all {
    <SwitchSymbol
      switch={switch}
      is_on={setup.is_on(switch)}
      is_disabled={is_disabled}
      on.press={on.arrange(setup.flipping(switch))}
    />
  }
  for connector in Connector.all {
    <ConnectorSymbol
      connector={connector}
      is_plugged={setup.is_plugged(connector)}
      is_disabled={is_disabled}
      on.press={on.arrange(setup.toggling(connector))}
    />
  }
}
