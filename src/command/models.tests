// Which model is chosen, and what time off does to it.
import server/scenarios
import ../main { report_of }
import ./logs { bunched_log, scattered_log, session }

with scenarios

fn chosen_row(report: Str) -> Text {
  report.lines().filter(row => row.ends_with("chosen")).join("\n")
}

test "the same loss gets a different model when it's bunched" {
  // 12 ln 0.02 + 588 ln 0.98 is -58.8, and twice that with a penalty of ln 600 is 124.0.
  expect chosen_row(report_of("", scattered_log()))
    == "  independent loss           1           -58.8  124.0  chosen"
  expect chosen_row(report_of("", bunched_log())).starts_with("  2 hidden states")
}

test "losses just after the logger starts aren't stretched into its time off" {
  // The logger runs for half an hour a day, and loses 9 probes each time, while the modem starts.
  var log = ""
  for day in 0..5 {
    log.add(session(86_400 * day, 86_400 * day + 1799, n => n % 86_400 < 9))
  }

  text = report_of("", log)
  expect text.contains("  Lost          45 (0.50%)\n")
  expect text.contains("  bad    >99.99%          0.50% ")

  // No spell's beginning was seen, so the model may make them a little longer than their labels.
  length = text.lines().first_where(row => row.starts_with("  Typical length")) else ""
  expect length.ends_with(" s on average")
  expect length.words().get(2)?.to_float() is some(seconds) and 9.0 <= seconds <= 11.0
}
