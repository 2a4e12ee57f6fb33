// The meter's dial and its two probes.
//
// A reading is taken only when the red probe touches down or Read is pressed. Otherwise every step
// of setting up a measurement would go in the notebook as a measurement of its own.
import ../circuit/readings { Check, Mode, Outcome }
import ../circuit/wiring { Point }
import ./game

pub type Probe = red | black

// The red probe starts out lying on the floor.
pub data Hookup { mode: Mode = :volts, red: Point? = none, black: Point = :battery_minus }

pub fn Hookup.point_of(self, probe: Probe) -> Point? {
  if probe == :red { @red } else { @black }
}

pub var hookup = Hookup {}

// The probe that the next click on a test point will move.
pub var in_hand = Probe.red

// The display shows only what's in the notebook, so no reading can go unrecorded.
pub live display: Outcome? = if @hookup.red is some(red) {
  check = Check { setup: game.current.setup, method: :meter(@hookup.mode, red, @hookup.black) }
  game.current.notebook.recall(check)
} else {
  none
}

task put_away {
  restart on game.trailer_name

  (@hookup, @in_hand) = (Hookup {}, :red)
}

pub fn turn_to(mode: Mode) { @hookup.mode = mode }

pub fn pick_up(probe: Probe) { @in_hand = probe }

pub fn touch(probe: Probe, point: Point) {
  @in_hand = :red
  match probe {
    :black => @hookup.black = point
    :red => {
      @hookup.red = point
      take_reading()
    }
  }
}

pub fn take_reading() {
  red = @hookup.red else return
  game.play(:measure(@hookup.mode, red, @hookup.black))
}
