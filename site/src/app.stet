import icons { Icon }
import widgets/tooltips
import ./diagram/diagram { Diagram }
import ./diagram/probes { Probes }
import ./panels/multimeter { Multimeter }
import ./state/game
import ./state/meter

view Page() {
  <div class="dark workshop">
    <header>
      <h1><Icon name={icons.zap}/>"Multimeter Fault Hunt"</h1>
    </header>
    <main>
      <Diagram
        setup={game.current.setup}
        lamps={game.current.lamps()}
        on.arrange={game.play(:arrange(value))}
      >
        <Probes hookup={meter.hookup}/>
      </Diagram>
      <Multimeter hookup={meter.hookup} display={meter.display}/>
    </main>
    <tooltips.Tooltips/>
  </div>
}
