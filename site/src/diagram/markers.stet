// Badges that show where on the diagram a fault would be.
import ../circuit/faults { Fault }
import ../circuit/readings { Method }
import ./layout

pub type Standing = suspect

pub view Marker(fault: Fault, standing: Standing) {
  at = layout.place_of(fault)

  <g
    class="marker {standing.name}"
    role="img"
    aria-label={fault.label()}
    transform="translate({at.x} {at.y})"
  >
    <circle r="16"/>
    <path d={symbol_of(fault)}/>
  </g>
}

// Rings round the two points that a hint says to probe.
pub view Targets(method: Method) {
  if method is :meter(_, red, black) {
    <circle class="target red" cx={layout.spot_of(red).x} cy={layout.spot_of(red).y} r="19"/>
    <circle class="target black" cx={layout.spot_of(black).x} cy={layout.spot_of(black).y} r="19"/>
  }
}

// A cut wire, a spark and a ground.
table symbol_of(fault: Fault) -> Str {
  :broken(_)   => "M-11 0 h7 M-2 -6 l-4 12 M6 -6 l-4 12 M4 0 h7"
  :shorted(_)  => "M3 -10 l-8 11 h10 l-8 10"
  :corroded(_) => "M0 -10 v8 M-9 -2 h18 M-5 3 h10 M-1.5 8 h3"
}
