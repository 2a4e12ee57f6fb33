// The screen that follows a hunt, where the fault is revealed.
import ./diagram/diagram { Diagram }
import ./diagram/markers { Marker }
import ./panels/verdict_card { VerdictCard }
import ./rules/hunt { Ending }
import ./state/game

pub view DebriefScreen(ending: Ending) {
  live coached = hunt.coached(ending.fault)

  <div class="bench">
    <Diagram setup={game.current.setup} lamps={game.current.lamps()} is_disabled={true}>
      <Marker fault={ending.fault} standing={:culprit}/>
    </Diagram>
  </div>
  <aside class="clipboard">
    <VerdictCard ending={ending} notebook={game.current.notebook} coached={@coached}/>
  </aside>
}
