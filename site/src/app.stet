import icons { Icon }
import widgets/toasts
import widgets/tooltips
import ./debrief_screen { DebriefScreen }
import ./hunt_screen { HuntScreen }
import ./state/game

view Page() {
  <div class="dark workshop">
    <header>
      <h1><Icon name={icons.zap}/>"Multimeter Fault Hunt"</h1>
    </header>
    <main key={game.trailer_number}>
      if game.current.ending() is some(ending) {
        <DebriefScreen ending={ending}/>
      } else {
        <HuntScreen/>
      }
    </main>
    <toasts.ToastList/>
    <tooltips.Tooltips/>
  </div>
}
