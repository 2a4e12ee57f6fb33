// The screen on which the trainee looks for the fault.
import ./diagram/diagram { Diagram }
import ./diagram/markers { Marker, Targets }
import ./diagram/probes { Probes }
import ./panels/multimeter { Multimeter }
import ./panels/work_panel { WorkPanel }
import ./state/advice
import ./state/game
import ./state/meter

pub view HuntScreen() {
  <div class="bench">
    <Diagram
      setup={game.current.setup}
      lamps={game.current.lamps()}
      on.arrange={game.play(:arrange(value))}
    >
      <Probes hookup={meter.hookup}/>
      if advice.is_showing {
        for suspect in game.current.notebook.suspects key suspect.label() {
          <Marker fault={suspect} standing={:suspect}/>
        }
      }
      if advice.hint is some(hint) { <Targets method={hint.check.method}/> }
    </Diagram>
    <Multimeter hookup={meter.hookup} display={meter.display}/>
  </div>
  <aside class="clipboard" tabindex="-1">
    <WorkPanel notebook={game.current.notebook}/>
  </aside>
}
