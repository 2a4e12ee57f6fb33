// Dots that run along the wires with the current. They'd give the fault away, so only the replay
// has them.
import ../circuit/trailer { Trailer }
import ../circuit/wiring { Part }
import ./layout

// Less than this wouldn't make any bulb glow.
const least_amps = 0.05

pub view Current(trailer: Trailer) {
  for part in Part.all {
    amps = trailer.amps_through(part)
    if amps.abs() < least_amps { continue }
    <polyline
      class="current"
      class.backward={amps < 0.0}
      data-part={part.name}
      points={layout.points_text(layout.route_of(part))}
      style.animation-duration="{(1.0 / amps.abs().sqrt()).clamp(0.25, 3.0)}s"
    />
  }

  which = if trailer.blows_fuse() { "just before the fuse blew" } else { "in the wires" }

  <text x="24" y="44">"Replay. The moving dots are the current {which}."</text>
}
