// The test points, and the two probes that are clicked or dragged onto them.
import ../circuit/wiring { Point }
import ../state/meter { Hookup, Probe }
import ./gesture
import ./landmarks
import ./layout { Spot, spot, spot_of }
import ./pressable { Pressable }

pub view Probes(hookup: Hookup, is_disabled: Bool = false) {
  for point in Point.all {
    <TestPoint point={point} hookup={hookup} is_disabled={is_disabled}/>
  }

  // These go on top, since a probe's handle lies within the reach of the next point down.
  <DraggableProbe probe={:black} point={hookup.black} is_disabled={is_disabled}/>
  <DraggableProbe probe={:red} point={hookup.red} is_disabled={is_disabled}/>
}

view TestPoint(point: Point, hookup: Hookup, is_disabled: Bool) {
  at = spot_of(point)

  <Pressable
    is_disabled={is_disabled}
    aria-label={point.label}
    data-tip={point.label}
    transform="translate({at.x} {at.y})"
    on.press={meter.touch(meter.in_hand, point)}
    on.contextmenu.prevent={if not is_disabled { gesture.right_click(point) }}
  >
    <circle class="highlight" r="20"/>
    <circle class="reach" cx={layout.reach_shift(point)} r="20"/>
    <circle
      class="pad"
      class.red={hookup.red == point}
      class.black={hookup.black == point}
      r="8.5"
    />
  </Pressable>
}

view DraggableProbe(probe: Probe, point: Point?, is_disabled: Bool) {
  live carried: Spot? = if gesture.intent is :carry(held, to) and held == probe { to } else { none }
  live tip = @carried else layout.tip_at(point)

  <g
    class="{landmarks.probe_class} {probe.name}"
    class.held={@carried is not none}
    class.fixed={is_disabled}
    aria-hidden="true"
  >
    // A live lead runs on past the diagram's edge, since its frame may be taller than it is.
    <path class="lead" d="{lead_path(probe, @tip)} v{if is_disabled { 0 } else { 200 }}"/>
    if @carried is not none and layout.point_near(@tip) is some(target) {
      <circle class="landing" cx={spot_of(target).x} cy={spot_of(target).y} r="18"/>
    }
    <g class={landmarks.grip_class} transform="translate({@tip.x} {@tip.y}) rotate(15)">
      <path class="needle" d="M0 0 V26"/>
      <path class="body" d="M-4 22 h8 l2 10 h6 v5 h-5 v40 l-3 9 h-8 l-3 -9 v-40 h-5 v-5 h6 Z"/>
    </g>
  </g>
}

// A lead leaves the back of its probe, and sags toward the meter's jack below the diagram.
fn lead_path(probe: Probe, tip: Spot) -> Text {
  back = spot(tip.x - 22.0, tip.y + 83.0)
  jack = spot(if probe == :black { 60.0 } else { 132.0 }, layout.height - 14.0)
  slack = 20.0 + (jack.y - back.y) * 0.6
  leaving = spot(back.x - slack * 0.25, back.y + slack)
  arriving = spot(jack.x, jack.y - 30.0 - (back.x - jack.x).abs() * 0.12)
  "M{back.x},{back.y} C{layout.points_text([leaving, arriving, jack])}"
}
