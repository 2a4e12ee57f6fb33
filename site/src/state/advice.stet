// The help that the trainee has asked for. A hint marks the suspects that are left, and he may go
// on to ask for a suggestion, which is a check that splits them.
import ../circuit/faults { Fault }
import ../rules/coach { Suggestion }
import ../rules/steps { Step }
import ./game
import ./meter

data Asked { suggestion: Suggestion?, suspects: List<Fault> }

var asked: Asked? = none

// Both hold still while the trainee sets the check up, and go as soon as a suspect is crossed off.
pub live has_hint = @asked?.suspects == game.current.notebook.suspects
pub live suggestion: Suggestion? = if @has_hint { @asked?.suggestion } else { none }

task forget {
  restart on game.trailer_name

  dismiss()
}

// A check that counted on a blown fuse can't be made once a new one holds, so it gives way.
task renew {
  run while @suggestion is some(showing) and showing.is_out_of_reach(game.current.setup)

  ask_for_suggestion()
}

pub fn ask_for_hint() {
  @asked = Asked { suggestion: none, suspects: game.current.notebook.suspects }
}

pub fn ask_for_suggestion() {
  @asked = Asked { suggestion: game.current.suggestion(), suspects: game.current.notebook.suspects }
}

pub fn dismiss() { @asked = none }

pub fn steps_left(showing: Suggestion) -> List<Step> {
  game.current.steps_for(showing, meter.hookup.mode, meter.hookup.black)
}

// This takes the steps one by one, so the lamps show all that they would if it were done by hand.
pub fn follow() {
  showing = @suggestion else return
  var bench = game.current.setup
  for step in steps_left(showing) {
    match step {
      :change(change) => {
        bench = change.applied_to(bench)
        game.play(:arrange(bench))
      }
      :turn_dial(mode) => meter.turn_to(mode)
      :move_black(point) => meter.touch(:black, point)
      :take_reading(_, red, _) => meter.touch(:red, red)
      :watch_lamps => {}
    }
  }
}
