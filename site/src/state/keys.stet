// Keys for the meter's buttons, so that the pointer can stay on the diagram.
import widgets/shortcuts { Command }
import ./game
import ./meter

pub type Action = volts | ohms | take_reading | swap_probe

pub const commands: List<Command<Action>> = [
  Command { id: :volts, label: "Volts", keys: "v" },
  Command { id: :ohms, label: "Ohms", keys: "o" },
  Command { id: :take_reading, label: "Read", keys: "r" },
  Command { id: :swap_probe, label: "Pick up the other probe", keys: "p" },
]

var listener = shortcuts.Listener()

pub fn press(event: KeyEvent) {
  if event.repeat or game.is_naming or game.current.ending() is not none { return }
  pressed = @listener.press(event, commands) else return
  match pressed {
    :volts => meter.turn_to(:volts)
    :ohms => meter.turn_to(:ohms)
    :take_reading => meter.take_reading()
    :swap_probe => meter.pick_up(if meter.in_hand == :red { :black } else { :red })
  }
}
