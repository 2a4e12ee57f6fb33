// How the trailer is wired when nothing is wrong with it.
//
// A battery, a fuse and three switches on a bench feed a four-pin plug. The harness runs from there
// through a junction box to two lamps, each with a tail bulb and a turn bulb that share one ground.
// The current comes home through the frame, a strap across the tongue's hinge, and the white wire.

pub const battery_volts = 12.6
pub const battery_ohms = 0.01
pub const fuse_ohms = 0.01
pub const fuse_amps = 10.0

// A place that a probe can touch.
pub table Point      | label: Str {
  battery_plus       | "Battery +"
  battery_minus      | "Battery −"
  fuse_in            | "Fuse input"
  fuse_out           | "Fuse output"
  switch_feed        | "Switch feed"
  socket_right       | "Socket, green"
  socket_tail        | "Socket, brown"
  socket_left        | "Socket, yellow"
  socket_ground      | "Socket, white"
  plug_right         | "Plug, green"
  plug_tail          | "Plug, brown"
  plug_left          | "Plug, yellow"
  plug_ground        | "Plug, white"
  junction_right     | "Junction, green"
  junction_tail      | "Junction, brown"
  junction_left      | "Junction, yellow"
  tongue             | "Tongue"
  frame              | "Frame"
  right_turn_harness | "Right harness end, green"
  right_turn_pigtail | "Right pigtail, green"
  right_turn_contact | "Right turn bulb contact"
  right_tail_harness | "Right harness end, brown"
  right_tail_pigtail | "Right pigtail, brown"
  right_tail_contact | "Right tail bulb contact"
  right_shell        | "Right lamp shell"
  right_lug          | "Right ground lug"
  left_tail_harness  | "Left harness end, brown"
  left_tail_pigtail  | "Left pigtail, brown"
  left_tail_contact  | "Left tail bulb contact"
  left_turn_harness  | "Left harness end, yellow"
  left_turn_pigtail  | "Left pigtail, yellow"
  left_turn_contact  | "Left turn bulb contact"
  left_shell         | "Left lamp shell"
  left_lug           | "Left ground lug"
}

// Something that carries current, which flows from `from` to `to` when all is well.
pub table Part    | label: Str             | from: Point         | to: Point           | ohms: F64 {
  positive_cable  | "positive cable"       | :battery_plus       | :fuse_in            | 0.005
  feed_wire       | "switch feed wire"     | :fuse_out           | :switch_feed        | 0.005
  right_switch    | "right turn switch"    | :switch_feed        | :socket_right       | 0.01
  tail_switch     | "tail switch"          | :switch_feed        | :socket_tail        | 0.01
  left_switch     | "left turn switch"     | :switch_feed        | :socket_left        | 0.01
  green_pin       | "green plug pin"       | :socket_right       | :plug_right         | 0.01
  brown_pin       | "brown plug pin"       | :socket_tail        | :plug_tail          | 0.01
  yellow_pin      | "yellow plug pin"      | :socket_left        | :plug_left          | 0.01
  green_front     | "front green wire"     | :plug_right         | :junction_right     | 0.02
  brown_front     | "front brown wire"     | :plug_tail          | :junction_tail      | 0.02
  yellow_front    | "front yellow wire"    | :plug_left          | :junction_left      | 0.02
  green_rear      | "rear green wire"      | :junction_right     | :right_turn_harness | 0.03
  brown_right     | "right brown wire"     | :junction_tail      | :right_tail_harness | 0.03
  brown_left      | "left brown wire"      | :junction_tail      | :left_tail_harness  | 0.03
  yellow_rear     | "rear yellow wire"     | :junction_left      | :left_turn_harness  | 0.03
  right_turn_pin  | "right green lamp pin" | :right_turn_harness | :right_turn_pigtail | 0.01
  right_tail_pin  | "right brown lamp pin" | :right_tail_harness | :right_tail_pigtail | 0.01
  left_tail_pin   | "left brown lamp pin"  | :left_tail_harness  | :left_tail_pigtail  | 0.01
  left_turn_pin   | "left yellow lamp pin" | :left_turn_harness  | :left_turn_pigtail  | 0.01
  right_turn_lead | "right green pigtail"  | :right_turn_pigtail | :right_turn_contact | 0.01
  right_tail_lead | "right brown pigtail"  | :right_tail_pigtail | :right_tail_contact | 0.01
  left_tail_lead  | "left brown pigtail"   | :left_tail_pigtail  | :left_tail_contact  | 0.01
  left_turn_lead  | "left yellow pigtail"  | :left_turn_pigtail  | :left_turn_contact  | 0.01
  right_turn_bulb | "right turn bulb"      | :right_turn_contact | :right_shell        | 6.0
  right_tail_bulb | "right tail bulb"      | :right_tail_contact | :right_shell        | 24.0
  left_tail_bulb  | "left tail bulb"       | :left_tail_contact  | :left_shell         | 24.0
  left_turn_bulb  | "left turn bulb"       | :left_turn_contact  | :left_shell         | 6.0
  right_ground    | "right ground lead"    | :right_shell        | :right_lug          | 0.01
  left_ground     | "left ground lead"     | :left_shell         | :left_lug           | 0.01
  right_bolt      | "right ground bolt"    | :right_lug          | :frame              | 0.005
  left_bolt       | "left ground bolt"     | :left_lug           | :frame              | 0.005
  strap           | "hinge strap"          | :frame              | :tongue             | 0.005
  white_wire      | "white wire"           | :tongue             | :plug_ground        | 0.01
  white_pin       | "white plug pin"       | :plug_ground        | :socket_ground      | 0.01
  negative_cable  | "negative cable"       | :socket_ground      | :battery_minus      | 0.005
}

pub table Switch | label: Str   | part: Part {
  right_turn     | "Right turn" | :right_switch
  tail           | "Tail"       | :tail_switch
  left_turn      | "Left turn"  | :left_switch
}

pub table Connector | label: Str {
  trailer           | "Trailer"
  right_lamp        | "Right lamp"
  left_lamp         | "Left lamp"
}

pub table Bulb | label: Str   | part: Part       | switch: Switch | lamp: Connector {
  right_turn   | "Right turn" | :right_turn_bulb | :right_turn    | :right_lamp
  right_tail   | "Right tail" | :right_tail_bulb | :tail          | :right_lamp
  left_tail    | "Left tail"  | :left_tail_bulb  | :tail          | :left_lamp
  left_turn    | "Left turn"  | :left_turn_bulb  | :left_turn     | :left_lamp
}

// The connector that a part is a pin of.
pub table connector_of(part: Part) -> Connector? {
  :green_pin or :brown_pin or :yellow_pin or :white_pin => some(:trailer)
  :right_turn_pin or :right_tail_pin => some(:right_lamp)
  :left_turn_pin or :left_tail_pin   => some(:left_lamp)
  else                               => none
}
