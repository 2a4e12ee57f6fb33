// How the hunt ended, and what it took.
import ../circuit/faults { Fault }
import ../rules/hunt { Ending, Verdict }
import ../rules/notebook { Notebook }
import ./par_line { ParLine }

pub view VerdictCard(ending: Ending, notebook: Notebook, coached: Notebook) {
  checks = notebook.checks().size

  <hgroup>
    <p class="eyebrow verdict {tone(ending.verdict)}">{headline(ending.verdict)}</p>
    <h2 tabindex="-1" autofocus>{ending.fault.label()}</h2>
    <p class="explanation">{explanation(ending.verdict, notebook)}</p>
    <ParLine notebook={notebook} verdict={ending.verdict}/>
  </hgroup>
  <dl class="tally">
    <div><dt>"You made"</dt><dd>{checks.with_noun("check", "checks")}</dd></div>
    <div><dt>"Useful"</dt><dd>"{notebook.useful_check_count()} of {checks}"</dd></div>
    <div><dt>"Coach needs"</dt><dd>{coached.checks().size.with_noun("check", "checks")}</dd></div>
  </dl>
}

pub table headline(verdict: Verdict) -> Str {
  :proved   => "Found and proved"
  :lucky    => "Right, but lucky"
  :wrong(_) => "Missed"
  :gave_up  => "Gave up"
}

table tone(verdict: Verdict) -> Literal {
  :proved => "good"
  :lucky  => "fair"
  else    => "poor"
}

fn explanation(verdict: Verdict, notebook: Notebook) -> Text {
  left = notebook.suspects.size
  match verdict {
    :proved => "Your readings left no other suspect."
    :lucky =>
      "{(left - 1).with_noun("other suspect", "other suspects")} fit your readings just as well."
    :gave_up => "You had it down to {left.with_noun("suspect", "suspects")}."
    :wrong(accused) => "You said “{accused.label()}”. {why_not(accused, notebook)}"
  }
}

fn why_not(accused: Fault, notebook: Notebook) -> Text {
  match notebook.crossed_off_at(accused) {
    none => "That fit your readings too, so you needed another check."
    some(0) => "The complaint had already ruled that out."
    some(number) => "Check {number} had already ruled that out."
  }
}
