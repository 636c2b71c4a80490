// How a log's lines are read and counted, and which are refused.
import server/scenarios { CommandResult }
import ../main { report_of, run }
import ./reports { cells_after, saved }

with scenarios

const untidy_log = "# Monday\n2 ok\n1 ok\r\n3 lost\n2 ok\n\n4 lost\n3 ok\n605 ok"

test "repeats, late replies and time off aren't counted as probes or as loss" {
  expected = """
    Log
      Probes        5, numbered 1 to 605 (5 s)
      Lost          1 (20.00%)
      Repeats       2
      Late replies  1
      Logger off    10 min

    """

  expect report_of("", untidy_log).starts_with(expected)
  expect report_of("--interval 1m", untidy_log).contains("Logger off    10 h\n")
}

test "a log gives the same report from a file as from standard input" {
  expect run("log", "", files: [("log", untidy_log)]) == run(each("", "-"), untidy_log)
}

test "a file may have tabs, comments, CR LF and no last line ending" {
  log = "# station 7\r\n8 lost\r\n7 lost  # dust storm\r\n\r\n9\tlost\r\n9 lost\r\n"
    + "10 lost\r\n11 lost\r\n12 lost"
  outcome = run("dead.log --lesson 4s", "", files: [("dead.log", log)])
  expect cells_after("Probes", outcome.stdout) == ["6, numbered 7 to 12 (6 s)"]
  expect outcome == CommandResult { exit_code: 0, stdout: saved("dead_link") }
}

test "a bad log is refused, with no report" {
  expect run("", "1 ok\n\n2 lo")
    == CommandResult { exit_code: 1, stderr: "lossburst: line 3: a result is \"ok\" or \"lost\"\n" }

  expect run("", "# nothing\n")
    == CommandResult { exit_code: 1, stderr: "lossburst: the log has no probes\n" }
  expect run("x", "")
    == CommandResult { exit_code: 2, stderr: "lossburst: \"x\": no such file or folder\n" }
}

test "a bad line stops the run, wherever it is" {
  before = each("", "1 ok\n# note\n")
  bad_line = each("7", "7 ok 8 ok", "x lost", "7 late", "7 ok # rain\r8 lost")
  after = each("", "\n9 ok\n")
  refusal = run("", "{before}{bad_line}{after}")
  expect refusal.exit_code == 1 and refusal.stdout == ""
  expect refusal.stderr.starts_with("lossburst: line {before.count("\n") + 1}: ")
}

test "a comment that hides a line behind a lone CR is refused" {
  refusal = run("", "1 ok\n2 ok # rain\r3 lost\n4 ok\n")
  expect refusal.exit_code == 1 and refusal.stdout == ""
  expect refusal.stderr.starts_with("lossburst: line 2: ")
}
