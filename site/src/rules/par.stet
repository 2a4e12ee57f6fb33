// The number of checks to aim for. It goes by the complaint alone: the coach finds some suspects
// sooner than others, so his count for the true fault would be a clue.
import ./notebook { Notebook }

// Par is the most checks that following the coach takes, with any suspect that fits the complaint.
// Asking him would hold up each trailer's arrival, so this counts halvings of those suspects. That
// comes to the same for every job that there is, and par.tests tries them all.
pub fn of(notebook: Notebook) -> Int { halvings(notebook.entries[0].left.size) }

// How often that many suspects have to be halved, keeping the larger half, to leave one.
fn halvings(suspects: Size) -> Int { (suspects - 1).bit_width() }
