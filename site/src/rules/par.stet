// The number of checks to aim for. It goes by the complaint alone: the coach finds some suspects
// sooner than others, so his count for the true fault would be a clue.
import ./hunt { Verdict }
import ./notebook { Notebook }

// Par is the most checks that following the coach takes, with any suspect that fits the complaint.
// Asking him would hold up each trailer's arrival, so this counts halvings of those suspects. That
// comes to the same for every job that there is, and par.tests tries them all.
pub fn of(notebook: Notebook) -> Int { halvings(notebook.left_by_complaint().size) }

// Par gives nothing away that the complaint hasn't: it's the same in any two notebooks of one
// course that begin alike, whatever their faults are, and whatever has been done since.
pub proof fn goes_by_the_complaint(one: Notebook, other: Notebook) {
  require one.entries.size > 0 and other.entries.size > 0
  require one.course == other.course and one.complaint() == other.complaint()
  claim if of(one) returns this and of(other) returns that { this == that }
}

// How often that many suspects have to be halved, keeping the larger half, to leave one.
fn halvings(suspects: Size) -> Int { (suspects - 1).bit_width() }

// How a finished hunt compares with par.
pub type Standing = under(checks: Int) | on_par | over(checks: Int)

// Only a fault that's found and proved has one, since an early guess shouldn't beat par.
pub fn standing(notebook: Notebook, verdict: Verdict) -> Standing? {
  claim (result is none) == (verdict is :lucky | :wrong(_) | :gave_up)

  // Every entry but the complaint counts, whether it helped or not.
  spec made = notebook.entries.size - 1
  claim if result is some(told) {
    match told {
      :under(checks) => checks > 0 and made + checks == of(notebook)
      :on_par => made == of(notebook)
      :over(checks) => checks > 0 and made - checks == of(notebook)
    }
  }

  if verdict != :proved { return none }
  extra = notebook.checks().size - of(notebook)
  if extra == 0 { return :on_par }
  if extra < 0 { :under(-extra) } else { :over(extra) }
}
