// What's beside the diagram during a hunt: the complaint, the hints and the notebook.
import icons { Icon }
import ../rules/notebook { Notebook }
import ../state/advice
import ../state/game
import ../wording
import ./coach_card { CoachCard }
import ./entry_line { EntryLine }
import ./par_line { ParLine }

pub view WorkPanel(notebook: Notebook) {
  <hgroup>
    <p class="eyebrow">"Trailer {game.trailer_number} · The complaint"</p>
    <h2 tabindex="-1" autofocus>{wording.reading_text(notebook.complaint())}</h2>
    <ParLine notebook={notebook}/>
    <p>
      if notebook.course == :basic {
        "That's with every switch on. One break, short or corroded ground is to blame. "
      } else {
        "The customer tried only "
        <b>{wording.switches_on_text(notebook.complaint().check.setup)}</b>
        ". One break, short, corroded ground or feed, or pair of touching wires is to blame. "
      }
      "Find it in as few checks as you can."
    </p>
  </hgroup>
  <div class="row">
    <button class="primary" on.click={game.start_naming()}>
      <Icon name={icons.wrench}/>"Name the fault"
    </button>
    <button disabled={advice.has_hint} on.click={advice.ask_for_hint()}>
      <Icon name={icons.lightbulb}/>"Hint"
    </button>
  </div>
  if advice.has_hint {
    <CoachCard suspects={notebook.suspects}/>
  } else if notebook.checks().is_empty() {
    <ol class="first-steps">
      <li>
        "Click a " <b>"brass point"</b> " to touch the red probe to it, or drag either probe."
      </li>
      <li>"Click " <b>"switches and connectors"</b> " to change the circuit."</li>
      <li>"Name the fault, and see " <b>"which readings narrowed it down"</b> "."</li>
    </ol>
  }
}

pub view NotebookList(notebook: Notebook) {
  if notebook.checks().is_empty() { return }
  <h3 class="eyebrow">"Notebook"</h3>
  <ol class="notebook" aria-label="Readings, newest first">
    for number in reverse 1..notebook.entries.size {
      <li><EntryLine number={number} reading={notebook.entries[number].reading}/></li>
    }
  </ol>
}
