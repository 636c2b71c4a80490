// When a log is refused because its numbering may have restarted.
import server/scenarios { CommandResult }
import ../main { report_of, run }
import ./logs { line, session }

with scenarios

test "a log whose numbering restarts is refused" {
  // A probe goes out each minute. Five of the first 20 are lost, and then the numbers start again.
  log = session(1, 20, n => 5 <= n <= 9) + session(1, 20, _ => false)
  expect run("--interval 1m --dropout 1m", log) == CommandResult {
    exit_code: 1,
    stderr: "lossburst: line 25: probe 5 had the opposite result long before, so the numbering "
      + "may have restarted (a longer --max-late allows later replies)\n",
  }
}

test "a reply may be ten minutes late, or as late as --max-late says" {
  for (options, log) in [
    ("", "1 lost\n601 ok\n1 ok\n"),
    ("--max-late 600500ms", "1 lost\n602 ok\n1 ok\n"),
    ("--max-late 1ms", "1 lost\n2 ok\n1 ok\n"),
  ] {
    expect report_of(options, log)
      .contains("  Lost          0 (0.00%)\n  Repeats       1\n  Late replies  1\n")
  }

  for (options, log, line_number) in [
    ("", "# station 7\n1 ok\n602 ok\n1 ok\n1 lost\n", 5),
    ("--max-late 600500ms", "1 lost\n\n603 ok\n1 ok\n", 4),
    ("--max-late 1ms", "1 lost\n3 ok\n1 ok\n", 3),
  ] {
    refusal = run(options, log)
    expect refusal.exit_code == 1 and refusal.stdout == ""
    expect refusal.stderr.starts_with("lossburst: line {line_number}: probe 1 ")
  }
}

test "logs that were joined out of order, and given twice, aren't a restart" {
  expected = """
    Log
      Probes        4, numbered 1 to 5001 (4 s)
      Lost          0 (0.00%)
      Repeats       6
      Late replies  1

    """

  log = "5000 ok\n5001 ok\n1 lost\n2 ok\n1 ok\n".repeat(2)
  expect report_of("", log).starts_with(expected)
}

test "a bad line is named, and not a restart that came before it" {
  refusal = run("", "1 lost\n700 ok\n1 ok\n\n701 late\n")
  expect refusal.exit_code == 1 and refusal.stdout == ""
  expect refusal.stderr.starts_with("lossburst: line 5: ")
}

// With so few numbers, most generated logs have lines that disagree.
type FewNumbers = Int where 0 <= it < 6

// An entry that's none is a line with no probe on it.
fn log_of(entries: [(FewNumbers, Bool)?]) -> Text {
  entries
    .map(entry => match entry {
      some((number, is_lost)) => line(number, is_lost)
      none => "# a comment\n"
    })
    .join("")
}

// The rule, one probe at a time. Returns the line number and the probe's number to report.
fn plain_restart(entries: [(FewNumbers, Bool)?], max_late: Int) -> (Int, Int)? {
  var found = List<(Int, Int)>()
  for number in 0..6 {
    lost = entries.find((number, true)) else continue
    answered = entries.find((number, false)) else continue
    between = entries[min(lost, answered) + 1..max(lost, answered)]
    if between.any(entry => entry is some((other, _)) and other > number + max_late) {
      found.push((max(lost, answered) + 1, number))
    }
  }

  found.min()
}

test "a log is refused just if a probe's result changes too late" (
  entries: [(FewNumbers, Bool)?; 10],
) {
  log = log_of(entries) + "9 ok\n"

  // The ten minutes that a reply may take are two probes.
  outcome = run("--interval 5m", log)
  if plain_restart(entries, 2) is some((line_number, number)) {
    expect outcome.exit_code == 1 and outcome.stdout == ""
    expect outcome.stderr.starts_with("lossburst: line {line_number}: probe {number} ")
  } else {
    expect outcome.exit_code == 0 and outcome.stderr == ""
  }
}

test "a logger that keeps restarting is refused, or is told its true loss" (
  sessions: [[Bool; 3]; 3],
) {
  // Each session has 20 probes, a minute apart, and its first three may be lost.
  var log = "", lost = 0
  for losses in sessions {
    log.add(session(0, 19, n => n < 3 and losses[n]))
    lost += losses.count(is_lost => is_lost)
  }

  outcome = run("--interval 1m", log)
  if outcome.stdout == "" {
    expect outcome.exit_code == 1 and outcome.stderr.contains("may have restarted")
  } else {
    expect outcome.stdout.contains(" ({(100.0 * F64(lost) / 60.0).to_fixed(2)}%)\n  Repeats")
  }
}
