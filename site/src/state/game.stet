// The course and the hunt that's under way, which are saved in the browser.
import storage
import ../rules/course { Course }
import ../rules/hunt { Move }

live saved = storage.slot("course", Course {})

pub live trailer_number = @saved.value.trailer_number()
pub live current = @saved.value.current_hunt()
pub live scores = @saved.value.scores()

// The trailer whose fault the trainee has put the meter down to name.
var being_named: Int? = none
pub live is_naming = @being_named == @trailer_number

pub fn start_naming() { @being_named = @trailer_number }

pub fn stop_naming() { @being_named = none }

pub fn play(move: Move) {
  // Another tab may just have moved on, and this move wasn't meant for its trailer.
  meant_for = @trailer_number
  @saved.change(it => if it.trailer_number() == meant_for { it.play(move) })
}

pub fn next_trailer() { @saved.change(it => it.move_on()) }
