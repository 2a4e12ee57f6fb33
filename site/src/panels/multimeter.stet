// The face of the meter, below the diagram.
import ../circuit/readings { Mode, Outcome }
import ../circuit/wiring { Point }
import ../state/game
import ../state/meter { Hookup, Probe }
import ../wording

pub view Multimeter(hookup: Hookup, display: Outcome?, is_disabled: Bool = false) {
  <fieldset class="meter" aria-label="Multimeter" disabled={is_disabled}>
    <div class="screen" role="status">
      <span class="digits">
        {display.map(shown => wording.outcome_text(shown, game.current.setup)) else "- - -"}
      </span>
      <span class="caption">
        if not is_disabled { {caption(hookup, display)} }
      </span>
    </div>
    <div class="pair">
      <DialButton mode={:volts} hookup={hookup} symbol="V" label="Volts"/>
      <DialButton mode={:ohms} hookup={hookup} symbol="Ω" label="Ohms"/>
    </div>
    <div class="pair leads">
      <ProbeButton probe={:red} point={hookup.red}/>
      <ProbeButton probe={:black} point={hookup.black}/>
    </div>
    <button
      class="read"
      disabled={hookup.red is none or display is not none}
      on.click={meter.take_reading()}
    >
      "Read"
    </button>
  </fieldset>
}

view DialButton(mode: Mode, hookup: Hookup, symbol: Str, label: Str) {
  <button aria-label={label} aria-pressed={hookup.mode == mode} on.click={meter.turn_to(mode)}>
    <b>{symbol}</b>
    {label}
  </button>
}

view ProbeButton(probe: Probe, point: Point?) {
  <button
    class="lead-{probe.name}"
    aria-pressed={meter.in_hand == probe}
    data-tip="Pick up the {probe.name} probe"
    on.click={meter.pick_up(probe)}
  >
    <b>
      if probe == :red { "Red" } else { "Black" }
    </b>
    <span class="place">{point?.label else "Not touching"}</span>
  </button>
}

fn caption(hookup: Hookup, display: Outcome?) -> Text {
  if meter.in_hand == :black { return "Pick a point for the black probe" }
  is_switched_on = game.current.setup.switches_on.has(true)
  match display {
    none if hookup.red is none => "Click any brass test point"
    none => "Press Read, or click a point"
    some(:open) => "Open: no path between the probes"
    some(:powered) if is_switched_on => "Switch the power off to read ohms"
    some(:powered) => "Live from the battery, so use volts"
    some(:deciohms(_)) => "Resistance between the probes"
    else => "Red probe, relative to black"
  }
}
