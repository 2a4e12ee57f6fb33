// Badges that show where on the diagram a fault would be.
import ../circuit/faults { Fault, Kind, Pair }
import ../circuit/readings { Method }
import ./layout
import ./parts { Wire }
import ./pressable { Pressable }

const cross = "M-6 -6 l12 12 M6 -6 l-12 12"

// What a marker says of its fault.
pub type Mark = option | chosen | suspect | cleared | culprit

pub view Marker(fault: Fault, mark: Mark) {
  if fault is :touching(pair) { <Bridge pair={pair} mark={mark}/> }
  <Badge fault={fault} mark={mark}/>
}

// Shows which two wires touch, by a ring on each and a line in both their colors.
view Bridge(pair: Pair, mark: Mark) {
  route = layout.bridge_of(pair)

  <g class="bridge bridge-{mark.name}" data-pair={pair.name} aria-hidden="true">
    <polyline class="edge" points={layout.points_text(route)}/>
    <Wire color={layout.color_at(pair.from)} route={route[..3]}/>
    <Wire color={layout.color_at(pair.to)} route={route[2..]}/>
    for i, end in [route[0], route[4]] key i { <circle cx={end.x} cy={end.y} r="12"/> }
  </g>
}

view Badge(fault: Fault, mark: Mark) {
  at = layout.place_of(fault)

  <g
    class="marker {mark.name}"
    role="img"
    aria-label={fault.label()}
    transform="translate({at.x} {at.y})"
  >
    <circle r="16"/>
    <path d={if mark == :cleared { cross } else { symbol_of(fault) }}/>
  </g>
}

// Every fault of one kind is offered, and not just the suspects, which would give the game away.
pub view Choices(kind: Kind, edit choice: Fault?) {
  for fault in faults.of_kind(kind) key fault.label() {
    mark = if @choice == fault { Mark.chosen } else { Mark.option }

    // Bridges meet at their ends, so only the badge takes a click.
    if fault is :touching(pair) { <Bridge pair={pair} mark={mark}/> }
    <Pressable
      is_disabled={false}
      aria-label="Choose {fault.label()}"
      aria-pressed={@choice == fault}
      data-tip={fault.label()}
      on.press={@choice = fault}
    >
      <Badge fault={fault} mark={mark}/>
    </Pressable>
  }
}

// Rings round the two points that a suggestion says to probe.
pub view Targets(method: Method) {
  if method is :meter(_, red, black) {
    <circle class="target red" cx={layout.spot_of(red).x} cy={layout.spot_of(red).y} r="19"/>
    <circle class="target black" cx={layout.spot_of(black).x} cy={layout.spot_of(black).y} r="19"/>
  }
}

// A cut wire, a spark, a ground, a resistor and two wires that are joined.
table symbol_of(fault: Fault) -> Str {
  :broken(_)        => "M-11 0 h7 M-2 -6 l-4 12 M6 -6 l-4 12 M4 0 h7"
  :shorted(_)       => "M3 -10 l-8 11 h10 l-8 10"
  :corroded(_)      => "M0 -10 v8 M-9 -2 h18 M-5 3 h10 M-1.5 8 h3"
  :corroded_feed(_) => "M-12 0 h3 l2 -6 l4.5 12 l5 -12 l4.5 12 l2 -6 h3"
  :touching(_)      => "M-10 -6 h20 M-10 6 h20 M0 -6 v12"
}
