import icons { Icon }
import widgets/tooltips
import ./hunt_screen { HuntScreen }

view Page() {
  <div class="dark workshop">
    <header>
      <h1><Icon name={icons.zap}/>"Multimeter Fault Hunt"</h1>
    </header>
    <main>
      <HuntScreen/>
    </main>
    <tooltips.Tooltips/>
  </div>
}
