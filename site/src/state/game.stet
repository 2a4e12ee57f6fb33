// The hunt that's under way.
import ../rules/hunt { Hunt, Move }

pub var current = Hunt(:broken(:yellow_rear))

pub fn play(move: Move) { @current.play(move) }
