// The help that the trainee has asked for.
import ../circuit/faults { Fault }
import ../rules/coach { Hint }
import ./game
import ./meter

data Asked { hint: Hint?, suspects: List<Fault> }

var asked: Asked? = none

// A hint holds still while the trainee sets it up, and goes as soon as a suspect is crossed off.
pub live is_showing = @asked?.suspects == game.current.notebook.suspects
pub live hint: Hint? = if @is_showing { @asked?.hint } else { none }

task forget {
  restart on game.trailer_number

  dismiss()
}

pub fn ask() {
  @asked = Asked { hint: none, suspects: game.current.notebook.suspects }
}

pub fn ask_for_check() {
  @asked = Asked { hint: game.current.hint(), suspects: game.current.notebook.suspects }
}

pub fn dismiss() { @asked = none }

pub fn follow() {
  check = @hint?.check else return
  game.play(:arrange(check.setup))
  if check.method is :meter(mode, red, black) {
    meter.turn_to(mode)
    meter.touch(:black, black)
    meter.touch(:red, red)
  }
}
