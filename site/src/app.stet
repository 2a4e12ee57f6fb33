import icons { Icon }
import ./diagram/diagram { Diagram }
import ./state/game

view Page() {
  <div class="dark workshop">
    <header>
      <h1><Icon name={icons.zap}/>"Multimeter Fault Hunt"</h1>
    </header>
    <main>
      <Diagram
        setup={game.current.setup}
        lamps={game.current.lamps()}
        on.arrange={game.play(:arrange(value))}
      />
    </main>
  </div>
}
