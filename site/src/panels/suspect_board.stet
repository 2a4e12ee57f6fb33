// The list of suspects as it stood after one reading, with what each would have made it show.
import icons { Icon }
import ../circuit/faults { Fault }
import ../circuit/readings { outcome_of }
import ../rules/notebook { Entry, Notebook }
import ../wording

pub view SuspectBoard(notebook: Notebook, step: Int, truth: Fault, on.select: Int) {
  entry = notebook.entries[step]
  never_fit = notebook.crossed_off_by_complaint()

  <section class="board" aria-label="Suspects">
    <header>
      <button
        class="icon"
        aria-label="Previous check"
        disabled={step == 0}
        on.click={on.select(step - 1)}
      >
        <Icon name={icons.chevron_left}/>
      </button>
      <button
        class="icon"
        aria-label="Next check"
        disabled={step + 1 == notebook.entries.size}
        on.click={on.select(step + 1)}
      >
        <Icon name={icons.chevron_right}/>
      </button>
      <h3 aria-live="polite">{summary(entry, step)}</h3>
    </header>
    <ul class="suspects">
      for fault in notebook.left_by_complaint() key fault.label() {
        <SuspectCard fault={fault} entry={entry} is_true={fault == truth}/>
      }
    </ul>
    <details>
      <summary>"The {never_fit.size} faults that never fit the complaint"</summary>
      <ul class="never">
        for fault in never_fit key fault.label() { <li><s>{fault.label()}</s></li> }
      </ul>
    </details>
  </section>
}

view SuspectCard(fault: Fault, entry: Entry, is_true: Bool) {
  fate = entry.fate_of(fault)
  check = entry.reading.check
  shown = wording.outcome_text(outcome_of(fault, check), check.setup)

  <li class="{fate.name}" class.true-fault={is_true}>
    <b>{fault.label()}</b>
    <small>
      match fate {
        :suspect if is_true => "The fault: {shown}"
        :suspect => "Fits: {shown}"
        :just_crossed_off => "Would show: {shown}"
        :crossed_off_earlier => "Already crossed off"
      }
    </small>
  </li>
}

fn summary(entry: Entry, step: Int) -> Text {
  name = if step == 0 { "The complaint" } else { "Check {step}" }
  (gone, left) = (entry.crossed_off.size, entry.left.size)
  if entry.has_narrowed() {
    "{name} crossed off {gone} of {gone + left} suspects, which left {left}."
  } else if left == 1 {
    "{name} crossed off nothing, since the fault was already pinned down."
  } else {
    everyone = if left == 2 { "both" } else { "all {left}" }
    "{name} crossed off nothing, since {everyone} suspects would show about the same."
  }
}
