// Dots that run along the wires with the current. They'd give the fault away, so only the replay
// has them.
import ../circuit/faults { Pair }
import ../circuit/trailer { Trailer }
import ../circuit/wiring { Part }
import ./layout { Spot }

// Less than this wouldn't make any bulb glow.
const least_amps = 0.05

pub view Current(trailer: Trailer) {
  for part in Part.all {
    <Dots name={part.name} amps={trailer.amps_through(part)} route={layout.route_of(part)}/>
  }

  which = if trailer.blows_fuse() { "just before the fuse blew" } else { "in the wires" }

  <text x="24" y="44">"Replay. The moving dots are the current {which}."</text>
}

// This is drawn apart from the rest, since it goes over the marker that joins the wires.
pub view Crossing(trailer: Trailer, pair: Pair) {
  <Dots name={pair.name} amps={trailer.amps_across(pair)} route={layout.bridge_of(pair)}/>
}

view Dots(name: Str, amps: F64, route: [Spot]) {
  if amps.abs() < least_amps { return }
  <polyline
    class="current"
    class.backward={amps < 0.0}
    data-part={name}
    points={layout.points_text(route)}
    style.animation-duration="{(1.0 / amps.abs().sqrt()).clamp(0.25, 3.0)}s"
  />
}
