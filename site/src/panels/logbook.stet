// Every trailer that the trainee has finished in one course.
import fields
import extra/data_table
import ../rules/course { Course }
import ../rules/progress { Score }
import ./verdict_card { headline }

data Row { trailer: Int, fault: Text, verdict: Text, checks: Int, useful: Int }
Row is fields.Fields

pub view Logbook(course: Course, scores: List<Score>) {
  live columns = [
    data_table.column("trailer", "Trailer", numeric: true),
    data_table.column("fault", "Fault"),
    data_table.column("verdict", "Result"),
    data_table.column("checks", "Checks", numeric: true),
    data_table.column("useful", "Useful", numeric: true),
  ]
  live rows = List.filled_by(scores.size, i => row_for(i + 1, scores[i]))
  live table = data_table.table(@rows, row => "{row.trailer}", @columns, default_sort: "-trailer")

  <p class="eyebrow">"{course.label} course"</p>
  if scores.is_empty() {
    <p class="empty">"Name your first fault, and it will be listed here."</p>
  } else {
    <p class="totals">{totals(scores)}</p>
    <data_table.Table table={@table} label="Finished trailers"/>
    if @table.page_count > 1 { <data_table.Footer table={@table}/> }
  }
}

fn row_for(trailer: Int, score: Score) -> Row {
  Row {
    trailer,
    fault: score.ending.fault.label(),
    verdict: headline(score.ending.verdict),
    checks: score.checks,
    useful: score.useful_checks,
  }
}

fn totals(scores: [Score]) -> Text {
  proved = scores.count(score => score.ending.verdict == :proved)
  checks = scores.sum(score => score.checks)
  useful = scores.sum(score => score.useful_checks)
  "You've proved {proved} of {scores.size.with_noun("fault", "faults")}, "
    + "and {useful} of your {checks.with_noun("check", "checks")} narrowed the search."
}
