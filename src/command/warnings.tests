// When an estimate gets a warning.
import server/scenarios
import ../main { report_of }
import ./logs { bunched_log, session }
import ./reports { cells_after, saved }

with scenarios

test "bunched loss is set beside independent loss, and a short log gets a warning" {
  expected = """
    Lessons of 45 min, interrupted by 3 lost probes in a row (3 s)
                                Interrupted          Uninterrupted lessons
      Estimate                  once every 12.1 min  2.19%
      If loss were independent  once every 35.4 h    97.91%
      Seen in this log          1 time in 10 min     no whole lesson was logged
      The log is shorter than 10 lessons, so the estimate is rough.

    """

  expect report_of("", bunched_log()).ends_with(expected)
}

const few_lessons = "  Fewer than 10 whole lessons were logged, so the estimate may be far out.\n"

const far_from_seen =
  "  The estimate is far from what was seen, so the model may not suit this link.\n"

// What the report gives as uninterrupted lessons, in those two rows.
fn estimate_and_seen(report: Str) -> (Text, Text) {
  (cells_after("Estimate", report)[1], cells_after("Seen in this log", report)[1])
}

test "an estimate that's far above what was seen gets a warning" {
  log = session(1, 100, n => [2, 14, 23, 34, 57, 64, 80, 81].has(n))
  report = report_of("--lesson 10s --dropout 1s", log)
  expect estimate_and_seen(report) == ("43.44%", "2 of 10")
  expect report.ends_with(far_from_seen)
  expect report == saved("estimate_far_above")
}

test "an estimate that's far below what was seen gets a warning" {
  log = session(1, 100, n => [11, 14, 15, 25, 30, 73, 75, 78, 88].has(n))
  report = report_of("--lesson 10s --dropout 1s", log)
  expect estimate_and_seen(report) == ("38.94%", "6 of 10")
  expect report.ends_with(far_from_seen)
  expect report == saved("estimate_far_below")
}

test "an estimate within 20 points of ten whole lessons gets no warning" {
  log = session(1, 100, n => [9, 18, 19, 26, 35, 61, 76, 85, 95].has(n))
  report = report_of("--lesson 10s --dropout 1s", log)
  expect estimate_and_seen(report) == ("38.94%", "2 of 10")
  expect report.ends_with("2 of 10\n")
  expect report == saved("estimate_borne_out")
}

test "a sparse log gets a warning, however many probes it has" {
  log = List.filled_by(50, at => "{60 * (at + 1)} ok\n").join("")
  report = report_of("--lesson 5s", log)
  expect estimate_and_seen(report) == (">99.99%", "no whole lesson was logged")
  expect report.ends_with(few_lessons)
  expect report == saved("sparse")
}

test "one missing line can leave too few whole lessons" {
  log = session(1, 2, _ => false) + session(4, 51, _ => false)
  report = report_of("--lesson 5s", log)
  expect estimate_and_seen(report) == (">99.99%", "9 of 9")
  expect report.ends_with(few_lessons)
  expect report == saved("one_line_missing")
}
