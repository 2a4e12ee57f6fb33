// A hint counts the suspects that are left, and offers a suggestion of a check that splits them.
import icons { Icon }
import ../circuit/faults { Fault }
import ../rules/coach { Suggestion }
import ../state/advice
import ../wording { Sentence }

pub view CoachCard(suspects: [Fault]) {
  <section class="coach" aria-label="Hint">
    <header>
      <h3>
        if suspects.size == 1 {
          "One suspect fits your readings"
        } else {
          "{suspects.size} suspects fit your readings"
        }
      </h3>
      <button class="ghost icon small" aria-label="Hide the hint" on.click={advice.dismiss()}>
        <Icon name={icons.x}/>
      </button>
    </header>
    if suspects.size == 1 {
      <p>"It's marked in blue on the diagram. You have all you need to name the fault."</p>
    } else if advice.suggestion is some(suggestion) {
      <SuggestedCheck suggestion={suggestion} suspects={suspects}/>
    } else {
      <p>"They're marked in blue on the diagram. Look for one check that splits them in half."</p>
      <button class="small" on.click={advice.ask_for_suggestion()}>"Suggest a check"</button>
    }
  </section>
}

view SuggestedCheck(suggestion: Suggestion, suspects: [Fault]) {
  <ol class="suggestion">
    for i, sentence in wording.step_sentences(advice.steps_left(suggestion)) key i {
      <li><StepSentence sentence={sentence}/></li>
    }
  </ol>
  <p class="setup">"{wording.setup_text(suggestion.check.setup)}:"</p>
  <ul class="branches">
    for i, branch in coach.branches(suggestion.check, suspects) key i {
      <li>
        if branch.outcome is :centivolts(_) | :deciohms(_) { "About " }
        <b>{wording.outcome_text(branch.outcome, suggestion.check.setup)}</b>
        " would fit {branch.left} of them."
      </li>
    }
  </ul>
  <button class="small" autofocus on.click={advice.follow()}>"Do it for me"</button>
}

view StepSentence(sentence: Sentence) {
  for i, words in sentence key i {
    match words {
      :text(text) => "{text}"
      :point(point) => <b>{point.label}</b>
    }
  }
}
