// The figures on lessons.
import server/scenarios
import ../main { report_of }
import ./logs { bunched_log, scattered_log, session }

with scenarios

test "the lesson's figures follow the options" {
  // Ten probes all get through with a chance of 0.98^10. A loss follows a reply once in 51 probes.
  expected = """
    Lessons of 10 min, interrupted by 1 lost probe (60 s)
                        Interrupted        Uninterrupted lessons
      Estimate          once every 51 min  81.71%
      Seen in this log  12 times in 10 h   48 of 60

    """

  expect report_of("--interval 1m --lesson 10m", scattered_log()).ends_with(expected)
}

test "a dropout is rounded up to whole probes, and may be as long as the lesson" {
  // The log's one outage lasts for 12 probes.
  for (options, heading, seen) in [
    ("--dropout 12s", "45 min, interrupted by 12 lost probes in a row (12 s)", "1 time"),
    ("--dropout 12001ms", "45 min, interrupted by 13 lost probes in a row (13 s)", "0 times"),
    (
      "--dropout 4500ms --lesson 4500ms",
      "5 s, interrupted by 5 lost probes in a row (5 s)",
      "1 time",
    ),
  ] {
    text = report_of(options, bunched_log())
    expect text.contains("Lessons of {heading}\n") and text.contains(" {seen} in 10 min")
  }
}

test "a dead link and a perfect one each get a sensible estimate" {
  expect report_of("", session(0, 599, _ => true)).contains("all the time      <0.01%")
  expect report_of("", session(0, 599, _ => false)).contains("less than once a year  >99.99%")
}
