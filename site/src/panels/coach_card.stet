// A hint counts the suspects that are left, and offers a suggestion of a check that splits them.
import icons { Icon }
import ../circuit/faults { Fault }
import ../rules/coach { Suggestion }
import ../state/advice
import ../state/game
import ../state/meter
import ../wording

pub view CoachCard(suspects: [Fault]) {
  <section class="coach" aria-label="Hint">
    <header>
      <h3>
        if suspects.size == 1 {
          "One suspect fits your readings"
        } else {
          "{suspects.size} suspects fit your readings"
        }
      </h3>
      <button class="ghost icon small" aria-label="Hide the hint" on.click={advice.dismiss()}>
        <Icon name={icons.x}/>
      </button>
    </header>
    if suspects.size == 1 {
      <p>"It's marked in blue on the diagram. You have all you need to name the fault."</p>
    } else if advice.suggestion is some(suggestion) {
      <SuggestedCheck suggestion={suggestion} suspects={suspects}/>
    } else {
      <p>"They're marked in blue on the diagram. Look for one check that splits them in half."</p>
      <button class="small" on.click={advice.ask_for_suggestion()}>"Suggest a check"</button>
    }
  </section>
}

view SuggestedCheck(suggestion: Suggestion, suspects: [Fault]) {
  <ol class="suggestion">
    for sentence in wording.step_sentences(game.current.steps_for(suggestion)) {
      <li>{sentence}</li>
    }
    // The meter reads as soon as the red probe touches down, so the rest of it is set first.
    if suggestion.check.method is :meter(mode, _, black) {
      if meter.hookup.mode != mode { <li>"Turn the dial to {mode.name}."</li> }
      if meter.hookup.black != black {
        <li>"Move the black probe to " <b>{black.label}</b> "."</li>
      }
    }
    <li>
      match suggestion.check.method {
        :look => "Watch the lamps."
        :meter(mode, red, black) => {
          "Read {mode.name} with red on " <b>{red.label}</b>
          " and black on " <b>{black.label}</b> "."
        }
      }
    </li>
  </ol>
  <p class="setup">"{wording.setup_text(suggestion.check.setup)}:"</p>
  <ul class="branches">
    for i, branch in coach.branches(suggestion.check, suspects) key i {
      <li>
        if branch.outcome is :centivolts(_) | :deciohms(_) { "About " }
        <b>{wording.outcome_text(branch.outcome, suggestion.check.setup)}</b>
        " would fit {branch.left} of them."
      </li>
    }
  </ul>
  <button class="small" autofocus on.click={advice.follow()}>"Do it for me"</button>
}
