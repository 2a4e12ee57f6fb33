import test_tabs { css, open_blank_tab }
import ../page_helpers { open_job, par_line }
import ../rules/jobs

with test_tabs

test "a trailer shows its par as soon as it arrives" {
  (job, line) = each(
    (jobs.numbered(:basic, 1), "Par: 3 checks"),
    (jobs.numbered(:basic, 2), "Par: 1 check"),
    (jobs.numbered(:basic, 6), "Par: 2 checks"),
    (jobs.numbered(:advanced, 1), "Par: 4 checks"),
    (jobs.numbered(:advanced, 4), "Par: 1 check"),
    (jobs.numbered(:advanced, 89), "Par: 0 checks"),
  )

  expect par_line(open_job(job)) == [line]
}

test "on a phone or a desktop, par is one line just under the complaint, with no scrolling" {
  tab = open_blank_tab()
  tab.resize(each(320, 1400), 600)
  tab.visit("/")
  tab.click(each("Basic", "Advanced"))
  (complaint, line) = (tab.bounding_box(css("aside h2")), tab.bounding_box(css(".par")))
  expect 0.0 <= line.y - (complaint.y + complaint.height) < 12.0
  expect 0.0 < line.height < 30.0 and line.y + line.height < 600.0
  expect not tab.overflows_horizontally(css("html"))
}
