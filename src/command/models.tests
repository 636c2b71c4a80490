// Which model is chosen, and what time off does to it.
import server/scenarios
import ../main { report_of }
import ./logs { bunched_log, scattered_log, session }
import ./reports { cells_after, saved }

with scenarios

fn chosen_row(report: Str) -> Text {
  report.lines().filter(row => row.ends_with("chosen")).join("\n")
}

test "the same loss gets a different model when it's bunched" {
  // 12 ln 0.02 + 588 ln 0.98 is -58.8, and twice that with a penalty of ln 600 is 124.0.
  expect chosen_row(report_of("", scattered_log()))
    == "  independent loss           1           -58.8  124.0  chosen"
  expect chosen_row(report_of("", bunched_log())).starts_with("  2 hidden states")
}

test "losses just after the logger starts aren't stretched into its time off" {
  // The logger runs for half an hour a day, and loses 9 probes each time, while the modem starts.
  var log = ""
  for day in 0..5 {
    log.add(session(86_400 * day, 86_400 * day + 1799, n => n % 86_400 < 9))
  }

  text = report_of("", log)
  expect text.contains("  Lost          45 (0.50%)\n")
  expect text.contains("  bad    >99.99%          0.50% ")

  // No spell's beginning was seen, so the model may make them a little longer than their labels.
  length = text.lines().first_where(row => row.starts_with("  Typical length")) else ""
  expect length.ends_with(" s on average")
  expect length.words().get(2)?.to_float() is some(seconds) and 9.0 <= seconds <= 11.0
}

// Holding this model to the logged time in any way but `same_pace` gives -153.1 at best.
test "a link that only changed while the logger was off gets its likeliest three states" {
  log = session(0, 119, n => n % 7 is 1 | 2 | 4)
    + session(10_120, 10_239, _ => true)
    + session(20_240, 20_359, n => (n - 20_240) % 7 is 1 | 2 | 4)
  expect cells_after("3 hidden states", report_of("", log))[1] == "-152.7"
}

// An x is a lost probe.
const choppy_bursts = """
  ......................xxx.x.xxxx..xxx.xx...xxx.xxx
  .xx..xx...........................................
  ..........................x.x.x.x..x...xxxxxxx.xx.
  x.................................................
  ..................................................
  ..................................................
  ....................x.xxxxxx.xx..x................
  ..xx..................xxx..............xx.x..xx.xx
  x.x....xxxx.......................................
  .xx...xxx.x..x..x........................xxxxxxx..
  """

// This needs the way `rarer_unseen` of holding a model to the logged time.
test "an outage that nobody saw begin or end has a state of its own, and leaves the bursts short" {
  results = choppy_bursts.replace("\n", "")
  log = session(1, 500, n => results[n - 1] == 'x')
    + session(701, 760, _ => true)
    + session(961, 1020, _ => true)
    + session(1221, 1260, _ => false)
  report = report_of("--lesson 20s", log)
  expect report.contains("  bad     60.44%         20.30%     15.7 s\n")
  expect report.contains("  bad    >99.99%         18.18%    6.1 min\n")
  expect report == saved("outage_between_time_off")
}
