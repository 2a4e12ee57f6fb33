// The clicks that tests make at random on the bench and the meter.
import test_tabs { BrowserTab, css }
import ./circuit/readings { Mode }
import ./circuit/wiring { Connector, Point, Switch }

// `touch` moves whichever probe is in hand.
pub type Click =
  | flip(Switch)
  | toggle(Connector)
  | replace_fuse
  | move_black(Point)
  | touch(Point)
  | turn_to(Mode)
  | pick_up_black
  | press_read

pub fn make(tab: BrowserTab, clicks: [Click]) {
  for click in clicks {
    match click {
      :flip(switch) => tab.click("{switch.label} switch")
      :toggle(connector) => tab.click("{connector.label} connector")
      :replace_fuse => if tab.is_visible("Blown!") { tab.click("Replace the blown fuse") }
      :move_black(point) => tab.right_click(point.label)
      :touch(point) => tab.click(point.label)
      :turn_to(mode) => tab.click(if mode == :volts { "Volts" } else { "Ohms" })
      :pick_up_black => tab.click(css(".lead-black"))
      :press_read => if tab.is_enabled("Read") { tab.click("Read") }
    }
  }
}
