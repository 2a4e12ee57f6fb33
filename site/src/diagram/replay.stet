// The diagram as it was at one reading of a finished hunt, with the suspects marked on it.
import ../circuit/faults { Fault }
import ../circuit/readings { Check, outcome_of }
import ../circuit/setup { Setup }
import ../circuit/trailer { Trailer }
import ../rules/notebook { Entry }
import ../state/meter { Hookup }
import ../wording
import ./current { Crossing, Current }
import ./diagram { Diagram }
import ./markers { Marker }
import ./probes { Probes }

pub view Replay(entry: Entry, is_complaint: Bool, truth: Fault) {
  check = entry.reading.check
  trailer = Trailer(truth, check.setup)
  lamps = outcome_of(truth, Check { ..check, method: :look })
  is_fuse_blown = check.setup.is_fuse_blown or lamps == :fuse_blew

  <Diagram setup={Setup { ..check.setup, is_fuse_blown }} lamps={lamps} is_disabled={true}>
    view on_wires() { <Current trailer={trailer}/> }
    if check.method is :meter(mode, red, black) {
      <Probes hookup={Hookup { mode, red, black }} is_disabled={true}/>
      <rect class="little-meter" x="24" y="560" width="220" height="68" rx="16"/>
      <text class="digits" x="226" y="608">{wording.reading_text(entry.reading)}</text>
    }
    // The complaint crosses off so many faults that their markers would bury the diagram.
    if not is_complaint {
      for fault in entry.crossed_off key fault.label() {
        <Marker fault={fault} mark={:cleared}/>
      }
    }
    for fault in entry.left key fault.label() {
      <Marker fault={fault} mark={if fault == truth { :culprit } else { :suspect }}/>
    }
    if truth is :touching(pair) { <Crossing trailer={trailer} pair={pair}/> }
  </Diagram>
}
