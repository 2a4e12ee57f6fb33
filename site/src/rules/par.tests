import ../circuit/readings { Reading }
import ./course { Course }
import ./hunt { Hunt }
import ./jobs { Job }

// Takes each suggestion's steps one at a time, as the trainee does, until the fault is proved.
fn checks_by_following(job: Job) -> Int {
  var current = Hunt(job)
  while current.suggestion() is some(suggestion) {
    for step in current.steps_for(suggestion, :volts, :battery_minus) {
      if step is :change(change) { current.play(:arrange(change.applied_to(current.setup))) }
    }

    if suggestion.check.method is :meter(mode, red, black) {
      current.play(:measure(mode, red, black))
    }
  }

  current.play(:accuse(job.fault))
  expect current.ending()?.verdict == :proved
  current.notebook.checks().size
}

// If this fails after a change to the coach or the circuit, then halving no longer gives the
// coach's count. Mend `of`, and not the test.
test "for every job, par is the most checks that the suggestions take after its complaint" {
  set_time_limit(120s)
  var counts = Map<Reading, List<Int>>()
  every_job = jobs.of_course(each(Course.all))
  for job in every_job {
    counts.get_or_insert(Hunt(job).notebook.complaint(), []).push(checks_by_following(job))
  }

  for job in every_job {
    notebook = Hunt(job).notebook
    expect counts.get(notebook.complaint())?.max() == of(notebook)
  }
}
