// A reading stays in the notebook for good, so a clumsy press mustn't do more than a neat one.
import test_tabs { BrowserTab, css, open_tab }
import ./circuit/wiring { Connector, Point, Switch }
import ./state/keys

with test_tabs

// In both, the red probe has been put down, so that there's something to read.
fn open_twins() -> (BrowserTab, BrowserTab) {
  (neat, clumsy) = (open_tab("/"), open_tab("/", browser: "other"))
  for tab in [neat, clumsy] { tab.click("Tongue") }
  (neat, clumsy)
}

fn hold(tab: BrowserTab, key: Str) {
  tab.key_down(key)
  tab.key_repeat(key)
  tab.key_up(key)
}

fn expect_alike(neat: BrowserTab, clumsy: BrowserTab) {
  expect clumsy.stored(:local, "course") == neat.stored(:local, "course")
  expect clumsy.texts(css(".meter")) == neat.texts(css(".meter"))
}

test "a double click on any test point does what one click does" {
  set_time_limit(120s)
  (neat, clumsy) = open_twins()
  for point in Point.all {
    for tab in [neat, clumsy] { tab.click(css(".lead-black")) }
    neat.click(point.label)
    clumsy.double_click(point.label)
    expect_alike(neat, clumsy)
  }
}

test "a key that's held on any point, switch or connector presses it once" {
  set_time_limit(120s)
  controls = Point.all.map(point => Text(point.label))
    + Switch.all.map(switch => "{switch.label} switch")
    + Connector.all.map(connector => "{connector.label} connector")
  key = each("enter", "space")
  (neat, clumsy) = open_twins()
  for control in controls {
    for tab in [neat, clumsy] { tab.click(css(".lead-black")) }
    neat.press_in(control, key)
    clumsy.focus(control)
    hold(clumsy, key)
    expect_alike(neat, clumsy)
  }
}

test "any shortcut that's held works once" {
  (neat, clumsy) = open_twins()
  for command in keys.commands {
    neat.press(command.keys)
    hold(clumsy, command.keys)
    expect_alike(neat, clumsy)
  }
}

test "two quick clicks on a switch turn it off and on again" {
  tab = open_tab("/")
  tab.double_click("Tail switch")
  expect tab.attribute("Tail switch", "aria-pressed") == "true"
}
