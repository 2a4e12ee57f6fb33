// The help that the trainee has asked for.
import ../circuit/faults { Fault }
import ../rules/coach { Hint }
import ./game
import ./meter

data Asked { hint: Hint?, suspects: List<Fault> }

var asked: Asked? = none

// A hint holds still while the trainee sets it up, and goes as soon as a suspect is crossed off.
pub live is_showing = @asked?.suspects == game.current.notebook.suspects
pub live hint: Hint? = if @is_showing { @asked?.hint } else { none }

task forget {
  restart on game.trailer_name

  dismiss()
}

// A check that counted on a blown fuse can't be made once a new one holds, so it gives way.
task renew {
  run while @hint is some(showing) and showing.is_out_of_reach(game.current.setup)

  ask_for_check()
}

pub fn ask() {
  @asked = Asked { hint: none, suspects: game.current.notebook.suspects }
}

pub fn ask_for_check() {
  @asked = Asked { hint: game.current.hint(), suspects: game.current.notebook.suspects }
}

pub fn dismiss() { @asked = none }

// This takes the steps one by one, so the lamps show all that they would if it were done by hand.
pub fn follow() {
  showing = @hint else return
  var bench = game.current.setup
  for step in game.current.steps_for(showing) {
    bench = step.applied_to(bench)
    game.play(:arrange(bench))
  }

  if showing.check.method is :meter(mode, red, black) {
    meter.turn_to(mode)
    meter.touch(:black, black)
    meter.touch(:red, red)
  }
}
