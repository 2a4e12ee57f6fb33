import ../rules/hunt { Verdict }
import ../rules/notebook { Notebook }
import ../rules/par { Standing }

// A hunt's par, and once it has a verdict, how the trainee did against it.
pub view ParLine(notebook: Notebook, verdict: Verdict? = none) {
  <p class="par">
    <span>"Par: {par.of(notebook).with_noun("check", "checks")}"</span>
    if verdict is some(given) and par.standing(notebook, given) is some(standing) {
      " · " <span>{standing_text(standing)}</span>
    }
  </p>
}

fn standing_text(standing: Standing) -> Text {
  match standing {
    :under(checks) => "{checks} under par"
    :on_par => "On par"
    :over(checks) => "{checks} over par"
  }
}
