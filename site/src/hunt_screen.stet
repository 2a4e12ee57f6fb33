// The screen on which the trainee looks for the fault, and then names it.
import widgets/toasts
import ./circuit/faults { Fault, Kind }
import ./circuit/setup { Setup }
import ./diagram/diagram { Diagram }
import ./diagram/markers { Choices, Marker, Targets }
import ./diagram/probes { Probes }
import ./panels/multimeter { Multimeter }
import ./panels/naming_panel { NamingPanel }
import ./panels/work_panel { NotebookList, WorkPanel }
import ./state/advice
import ./state/game
import ./state/meter

pub view HuntScreen() {
  var kind = Kind.broken
  var choice: Fault? = none

  <div class="bench">
    <Diagram
      setup={game.current.setup}
      lamps={game.current.lamps()}
      is_disabled={game.is_naming}
      on.arrange={arrange(value)}
    >
      if game.is_naming {
        <Choices kind={@kind} choice={edit @choice}/>
      } else {
        <Probes hookup={meter.hookup}/>
        if advice.has_hint { <HintMarks/> }
      }
    </Diagram>
    <Multimeter hookup={meter.hookup} display={meter.display} is_disabled={game.is_naming}/>
  </div>
  <aside class="clipboard" tabindex="-1">
    if game.is_naming {
      <NamingPanel kind={edit @kind} choice={edit @choice}/>
    } else {
      <WorkPanel notebook={game.current.notebook}/>
    }
    <NotebookList notebook={game.current.notebook}/>
  </aside>
}

// A new fuse can blow at once, and without a word it would seem that the click had done nothing.
fn arrange(setup: Setup) {
  game.play(:arrange(setup))
  if game.current.setup.is_fuse_blown and not setup.is_fuse_blown {
    toasts.show("Pop! The fuse has blown.", kind: :warning, duration: 3s)
  }
}

view HintMarks() {
  for suspect in game.current.notebook.suspects key suspect.label() {
    <Marker fault={suspect} mark={:suspect}/>
  }
  if advice.suggestion is some(suggestion) { <Targets method={suggestion.check.method}/> }
}
