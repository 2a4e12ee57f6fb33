// The symbols for the circuit's parts.
import ../circuit/readings { Glow }
import ../circuit/wiring { Bulb, Connector, Part, Switch }
import ./layout { Color, Spot, middle_of }
import ./pressable { Pressable }

pub view Wire(color: Color, route: [Spot]) {
  <polyline class="wire {color.name}" points={layout.points_text(route)}/>
}

pub view SwitchSymbol(switch: Switch, is_on: Bool, is_disabled: Bool, on.press) {
  at = middle_of(switch.part)

  <Pressable
    is_disabled={is_disabled}
    is_toggle={true}
    aria-label="{switch.label} switch"
    aria-pressed={is_on}
    transform="translate({at.x} {at.y})"
    on.press={on.press()}
  >
    <rect class="switch" class.on={is_on} x="-36" y="-16" width="72" height="32" rx="16"/>
    <path class="blade" class.open={not is_on} d="M-20 0 H20"/>
    <circle class="contact" cx="-20" r="4.5"/>
    <circle class="contact" cx="20" r="4.5"/>
    <text y="-22">{switch.label}</text>
  </Pressable>
}

pub view ConnectorSymbol(connector: Connector, is_plugged: Bool, is_disabled: Bool, on.press) {
  pins = Part.all.filter(part => wiring.connector_of(part) == connector).map(middle_of)
  top = pins[0].y - 22.0
  height = pins[pins.size - 1].y + 22.0 - top

  <Pressable
    is_disabled={is_disabled}
    is_toggle={true}
    aria-label="{connector.label} connector"
    aria-pressed={is_plugged}
    transform="translate({pins[0].x} 0)"
    on.press={on.press()}
  >
    <rect x="-34" y={top} width="68" height={height + 26.0} fill="transparent"/>
    <g class="half" style.translate={if is_plugged { "0px" } else { "-12px" }}>
      <rect class="housing" x="-23" y={top} width="23" height={height} rx="5"/>
    </g>
    <g class="half" style.translate={if is_plugged { "0px" } else { "12px" }}>
      <rect class="housing" y={top} width="23" height={height} rx="5"/>
      for i, pin in pins key i { <path class="pin" d="M-11 {pin.y} h22"/> }
    </g>
    <text y={top + height + 19.0} dx={if connector == :trailer { 12 } else { 0 }}>
      if is_plugged { "Unplug" } else { "Plug in" }
    </text>
  </Pressable>
}

pub view FuseSymbol(is_blown: Bool, is_disabled: Bool, on.press) {
  <path class="wire red" d="M70 140 H170"/>
  <Pressable
    is_disabled={is_disabled or not is_blown}
    aria-label={if is_blown { "Replace the blown fuse" } else { "Fuse, which is good" }}
    transform="translate(120 140)"
    on.press={on.press()}
  >
    <rect class="fuse" class.blown={is_blown} x="-28" y="-15" width="56" height="30" rx="6"/>
    if is_blown {
      <path class="element" d="M-24 0 q8 -12 16 -5 M24 0 q-8 12 -16 5"/>
      <text class="alarm" y="34">"Blown!"</text>
      <text y="52">"Replace"</text>
    } else {
      <path class="element" d="M-24 0 q12 -15 24 0 t24 0"/>
      <text y="34">"10 A fuse"</text>
    }
  </Pressable>
}

pub view BulbSymbol(bulb: Bulb, glow: Glow) {
  at = middle_of(bulb.part)
  is_tail = bulb is :left_tail | :right_tail

  <g
    class="bulb glow-{glow.name}"
    class.tail={is_tail}
    role="img"
    aria-label="{bulb.label} bulb: {glow.name}"
    transform="translate({at.x} {at.y})"
  >
    <circle class="halo" r="44"/>
    <circle class="lens" r="28"/>
    <circle class="shine" r="27"/>
    <circle class="core" r="17"/>
    <text y="5">
      if is_tail { "Tail" } else { "Turn" }
    </text>
  </g>
}
