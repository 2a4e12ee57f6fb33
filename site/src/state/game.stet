// The two courses, the one that's chosen and the hunt that's under way, which are saved in the
// browser.
import json { Json }
import storage
import ../rules/course { Course }
import ../rules/progress { Progress }
import ../rules/hunt { Move }

data Choice { course: Course = :basic }
Choice is Json { course as "level" }

// Each course has a slot of its own, so saving one can't touch the other.
live basic = storage.slot("course", Progress {})
live advanced = storage.slot("advanced-course", Progress { course: :advanced })
live choice = storage.slot("chosen-course", Choice {})

pub live course = @choice.value.course
live saved = if @course == :basic { @basic.value } else { @advanced.value }

pub live trailer_number = @saved.trailer_number()
pub live current = @saved.current_hunt()
pub live scores = @saved.scores()

// Both courses number their trailers from 1, so it takes this to tell which is on the bench.
pub live trailer_name = "{@course.label} {@trailer_number}"

// The trailer whose fault the trainee has put the meter down to name.
var being_named: Text? = none
pub live is_naming = @being_named == @trailer_name

task forget_naming {
  restart on @course

  stop_naming()
}

pub fn start_naming() { @being_named = @trailer_name }

pub fn stop_naming() { @being_named = none }

pub fn change_course(chosen: Course) { @choice.set(Choice { course: chosen }) }

pub fn play(move: Move) {
  // Another tab may just have moved on, and this move wasn't meant for its trailer.
  meant_for = @trailer_number
  change(it => if it.trailer_number() == meant_for { it.play(move) })
}

pub fn next_trailer() { change(it => it.move_on()) }

fn change(make_change: pure fn(edit Progress)) {
  if @course == :basic { @basic.change(make_change) } else { @advanced.change(make_change) }
}
