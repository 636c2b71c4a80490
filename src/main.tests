// These tests run the real main on a simulated machine.
import server/scenarios { CommandResult, run_command }
import ./runs { Outcome }
import ./samples

with scenarios

// Runs the command, with `log` as its standard input.
fn run(options: Str, log: Str, files: [(Str, [u8])] = []) -> CommandResult {
  var outcome: CommandResult? = none
  scenarios.run(main, autostart: false, files: files, () => {
    outcome = run_command(options, input: log)
  })

  outcome else panic("the scene has run")
}

// The same for a command that has to succeed.
fn report_of(options: Str, log: Str) -> Text {
  outcome = run(options, log)
  expect outcome.exit_code == 0 and outcome.stderr == ""
  outcome.stdout
}

const untidy_log = "# Monday\n2 ok\n1 ok\r\n3 lost\n2 ok\n\n4 lost\n3 ok\n605 ok"

fn line(number: Int, is_lost: Bool) -> Text { "{number} {if is_lost { "lost" } else { "ok" }}\n" }

// The lines for these probe numbers.
fn session(first: Int, last: Int, is_lost: fn(Int) -> Bool) -> Text {
  List.filled_by(last - first + 1, at => line(first + at, is_lost(first + at))).join("")
}

// Ten minutes in which 12 probes are lost, either all together or far apart.
fn bunched_log() -> Text { session(0, 599, n => 100 <= n < 112) }
fn scattered_log() -> Text { session(0, 599, n => n % 50 == 7) }

test "repeats, late replies and time off aren't counted as probes or as loss" {
  expected = """
    Log
      Probes        5, numbered 1 to 605 (5 s)
      Lost          1 (20.00%)
      Repeats       2
      Late replies  1
      Logger off    10 min

    """

  expect report_of("", untidy_log).starts_with(expected)
  expect report_of("--interval 1m", untidy_log).contains("Logger off    10 h\n")
}

test "a log gives the same report from a file as from standard input" {
  expect run("log", "", files: [("log", untidy_log)]) == run(each("", "-"), untidy_log)
}

fn chosen_row(report: Str) -> Text {
  report.lines().filter(row => row.ends_with("chosen")).join("\n")
}

test "the same loss gets a different model when it's bunched" {
  // 12 ln 0.02 + 588 ln 0.98 is -58.8, and twice that with a penalty of ln 600 is 124.0.
  expect chosen_row(report_of("", scattered_log()))
    == "  independent loss           1           -58.8  124.0  chosen"
  expect chosen_row(report_of("", bunched_log())).starts_with("  2 hidden states")
}

test "a burst is labeled, and scattered loss isn't" {
  spells = """
    Likely bad spells
      First  Last  Length      Lost
        100   111    12 s  12 of 12

    """

  expect report_of("", bunched_log()).contains(spells)
  expect report_of("", scattered_log()).contains("Bad spells\n  None")
}

test "time off in a burst isn't labeled" {
  spells = """
      First  Last  Length    Lost
        100   103     4 s  4 of 4  may be longer
        106   111     6 s  6 of 6  may be longer

    """

  log = bunched_log().replace("104 lost\n105 lost\n", "")
  expect report_of("", log).contains(spells)
}

test "losses just after the logger starts aren't stretched into its time off" {
  // The logger runs for half an hour a day, and loses 9 probes each time, while the modem starts.
  var log = ""
  for day in 0..5 {
    log.add(session(86_400 * day, 86_400 * day + 1799, n => n % 86_400 < 9))
  }

  text = report_of("", log)
  expect text.contains("  Lost          45 (0.50%)\n")
  expect text.contains("  bad    >99.99%          0.50% ")

  // No spell's beginning was seen, so the model may make them a little longer than their labels.
  length = text.lines().first_where(row => row.starts_with("  Typical length")) else ""
  expect length.ends_with(" s on average")
  expect length.words().get(2)?.to_float() is some(seconds) and 9.0 <= seconds <= 11.0
}

test "an outage that nobody saw begin or end has no length or rate" {
  expected = """
    Hidden states
      State     Loss  Share of time  Mean stay
      good    <0.01%         50.00%    unknown
      bad    >99.99%         50.00%    unknown

    Bad spells
      Typical length  unknown, since no spell was seen to begin or end
      How often       unknown
      Labeled         1 in this log

    Likely bad spells
          First       Last  Length      Lost
      100000001  100000030    30 s  30 of 30  may be longer

    Lessons of 10 s, interrupted by 3 lost probes in a row (3 s)
                                Interrupted      Uninterrupted lessons
      Estimate                  unknown          50.00%
      If loss were independent  once every 16 s  49.22%
      Seen in this log          1 time in 60 s   3 of 6
      The log is shorter than 10 lessons, so the estimate is rough.

    """

  log = session(1, 30, _ => false) + session(100_000_001, 100_000_030, _ => true)
  expect report_of("--lesson 10s", log).ends_with(expected)
}

test "an unseen spell that had some replies keeps its rate of interruptions" {
  answered = [1004, 1010, 1015, 1023, 1029, 1038]
  log = session(1, 40, _ => false) + session(1001, 1040, n => not answered.has(n))
  expected = """
      good   <0.01%         50.00%    unknown
      bad    85.00%         50.00%    unknown

    Bad spells
      Typical length  unknown, since no spell was seen to begin or end
      How often       unknown

    """

  text = report_of("--lesson 10s", log)
  expect text.contains(expected)
  expect text.contains("  Estimate                  once every 21.6 s  50.67%\n")
}

test "a spell that was only seen to end is still timed" {
  log = session(1, 30, _ => false) + session(1001, 1045, n => n <= 1015)
  expected = """
      good    <0.01%         80.00%    111.6 s
      bad    >99.99%         20.00%     27.9 s

    Bad spells
      Typical length  27.9 s on average
      How often       once every 2.3 min

    """

  text = report_of("--lesson 10s", log)
  expect text.contains(expected)
  expect text.contains("  Estimate                  once every 2.5 min  76.80%\n")
}

test "only the ten longest spells are listed, unless all are asked for" {
  // These twelve bursts last from 3 to 14 probes.
  log = session(0, 599, n => 10 <= n % 50 < 13 + n / 50)
  short_list = report_of("", log)
  full_list = report_of("--all-spells", log)
  expect short_list.contains("12 in this log")
  for length in 3..=14 {
    expect short_list.contains(" {length} of {length}\n") == (length > 4)
    expect full_list.contains(" {length} of {length}\n")
  }
}

test "the lesson's figures follow the options" {
  // Ten probes all get through with a chance of 0.98^10. A loss follows a reply once in 51 probes.
  expected = """
    Lessons of 10 min, interrupted by 1 lost probe (60 s)
                        Interrupted        Uninterrupted lessons
      Estimate          once every 51 min  81.71%
      Seen in this log  12 times in 10 h   48 of 60

    """

  expect report_of("--interval 1m --lesson 10m", scattered_log()).ends_with(expected)
}

test "a dropout is rounded up to whole probes, and may be as long as the lesson" {
  // The log's one outage lasts for 12 probes.
  for (options, heading, seen) in [
    ("--dropout 12s", "45 min, interrupted by 12 lost probes in a row (12 s)", "1 time"),
    ("--dropout 12001ms", "45 min, interrupted by 13 lost probes in a row (13 s)", "0 times"),
    (
      "--dropout 4500ms --lesson 4500ms",
      "5 s, interrupted by 5 lost probes in a row (5 s)",
      "1 time",
    ),
  ] {
    text = report_of(options, bunched_log())
    expect text.contains("Lessons of {heading}\n") and text.contains(" {seen} in 10 min")
  }
}

test "bunched loss is set beside independent loss, and a short log gets a warning" {
  expected = """
    Lessons of 45 min, interrupted by 3 lost probes in a row (3 s)
                                Interrupted          Uninterrupted lessons
      Estimate                  once every 12.1 min  2.19%
      If loss were independent  once every 35.4 h    97.91%
      Seen in this log          1 time in 10 min     no whole lesson was logged
      The log is shorter than 10 lessons, so the estimate is rough.

    """

  expect report_of("", bunched_log()).ends_with(expected)
}

test "a dead link and a perfect one each get a sensible estimate" {
  expect report_of("", session(0, 599, _ => true)).contains("all the time      <0.01%")
  expect report_of("", session(0, 599, _ => false)).contains("less than once a year  >99.99%")
}

test "a bad log is refused, with no report" {
  expect run("", "1 ok\n\n2 lo")
    == CommandResult { exit_code: 1, stderr: "lossburst: line 3: a result is \"ok\" or \"lost\"\n" }

  expect run("", "# nothing\n")
    == CommandResult { exit_code: 1, stderr: "lossburst: the log has no probes\n" }
  expect run("x", "")
    == CommandResult { exit_code: 2, stderr: "lossburst: \"x\": no such file or folder\n" }
}

test "a bad line stops the run, wherever it is" {
  before = each("", "1 ok\n# note\n")
  bad_line = each("7", "7 ok 8 ok", "x lost", "7 late", "7 ok # rain\r8 lost")
  after = each("", "\n9 ok\n")
  refusal = run("", "{before}{bad_line}{after}")
  expect refusal.exit_code == 1 and refusal.stdout == ""
  expect refusal.stderr.starts_with("lossburst: line {before.count("\n") + 1}: ")
}

test "a log whose numbering restarts is refused" {
  // A probe goes out each minute. Five of the first 20 are lost, and then the numbers start again.
  log = session(1, 20, n => 5 <= n <= 9) + session(1, 20, _ => false)
  expect run("--interval 1m --dropout 1m", log) == CommandResult {
    exit_code: 1,
    stderr: "lossburst: line 25: probe 5 had the opposite result long before, so the numbering "
      + "may have restarted (a longer --max-late allows later replies)\n",
  }
}

test "a reply may be ten minutes late, or as late as --max-late says" {
  for (options, log) in [
    ("", "1 lost\n601 ok\n1 ok\n"),
    ("--max-late 600500ms", "1 lost\n602 ok\n1 ok\n"),
    ("--max-late 1ms", "1 lost\n2 ok\n1 ok\n"),
  ] {
    expect report_of(options, log)
      .contains("  Lost          0 (0.00%)\n  Repeats       1\n  Late replies  1\n")
  }

  for (options, log, line_number) in [
    ("", "# station 7\n1 ok\n602 ok\n1 ok\n1 lost\n", 5),
    ("--max-late 600500ms", "1 lost\n\n603 ok\n1 ok\n", 4),
    ("--max-late 1ms", "1 lost\n3 ok\n1 ok\n", 3),
  ] {
    refusal = run(options, log)
    expect refusal.exit_code == 1 and refusal.stdout == ""
    expect refusal.stderr.starts_with("lossburst: line {line_number}: probe 1 ")
  }
}

test "logs that were joined out of order, and given twice, aren't a restart" {
  expected = """
    Log
      Probes        4, numbered 1 to 5001 (4 s)
      Lost          0 (0.00%)
      Repeats       6
      Late replies  1

    """

  log = "5000 ok\n5001 ok\n1 lost\n2 ok\n1 ok\n".repeat(2)
  expect report_of("", log).starts_with(expected)
}

// With so few numbers, most generated logs have lines that disagree.
type FewNumbers = Int where 0 <= it < 6

// An entry that's none is a line with no probe on it.
fn log_of(entries: [(FewNumbers, Bool)?]) -> Text {
  entries
    .map(entry => match entry {
      some((number, is_lost)) => line(number, is_lost)
      none => "# a comment\n"
    })
    .join("")
}

// The rule, one probe at a time. Returns the line number and the probe's number to report.
fn plain_restart(entries: [(FewNumbers, Bool)?], max_late: Int) -> (Int, Int)? {
  var found = List<(Int, Int)>()
  for number in 0..6 {
    lost = entries.find((number, true)) else continue
    answered = entries.find((number, false)) else continue
    between = entries[min(lost, answered) + 1..max(lost, answered)]
    if between.any(entry => entry is some((other, _)) and other > number + max_late) {
      found.push((max(lost, answered) + 1, number))
    }
  }

  found.min()
}

test "a log is refused just if a probe's result changes too late" (
  entries: [(FewNumbers, Bool)?; 10],
) {
  log = log_of(entries) + "9 ok\n"

  // The ten minutes that a reply may take are two probes.
  outcome = run("--interval 5m", log)
  if plain_restart(entries, 2) is some((line_number, number)) {
    expect outcome.exit_code == 1 and outcome.stdout == ""
    expect outcome.stderr.starts_with("lossburst: line {line_number}: probe {number} ")
  } else {
    expect outcome.exit_code == 0 and outcome.stderr == ""
  }
}

test "a logger that keeps restarting is refused, or is told its true loss" (
  sessions: [[Bool; 3]; 3],
) {
  // Each session has 20 probes, a minute apart, and its first three may be lost.
  var log = "", lost = 0
  for losses in sessions {
    log.add(session(0, 19, n => n < 3 and losses[n]))
    lost += losses.count(is_lost => is_lost)
  }

  outcome = run("--interval 1m", log)
  if outcome.stdout == "" {
    expect outcome.exit_code == 1 and outcome.stderr.contains("may have restarted")
  } else {
    expect outcome.stdout.contains(" ({(100.0 * F64(lost) / 60.0).to_fixed(2)}%)\n  Repeats")
  }
}

test "a bad option is refused" {
  for (options, message) in [
    ("--interval 0s", "must be more than zero"),
    ("--max-late 0s", "must be more than zero"),
    ("--lesson 2s", "--dropout is longer than --lesson"),
  ] {
    refusal = run(options, "1 ok\n2 lost\n")
    expect refusal.exit_code == 2
    expect refusal.stderr.contains(message)
  }
}

test "a clock dates the log and its spells" {
  expected = """
    Log
      Probes        60, numbered 1 to 60 (60 min)
      Lost          15 (25.00%)
      Repeats       0
      Late replies  0
      Logger off    never
      Clock         Tue 2028-02-29 23:30:30 to Wed 2028-03-01 00:29:30

    Models (the lowest BIC wins)
      Model             Parameters  Log-likelihood   BIC
      independent loss           1           -33.7  71.6
      2 hidden states            4           -14.3  45.0  chosen
      3 hidden states            9           -13.4  63.7

    Hidden states
      State     Loss  Share of time  Mean stay
      good    <0.01%         75.00%   23.6 min
      bad    >99.99%         25.00%    7.9 min

    Bad spells
      Typical length  7.9 min on average
      How often       once every 31.4 min
      Labeled         2 in this log

    Likely bad spells
      Began                    First  Last  Length    Lost
      Tue 2028-02-29 23:40:30     11    18   8 min  8 of 8
      Wed 2028-03-01 00:10:30     41    47   7 min  7 of 7

    Lessons of 10 min, interrupted by 3 lost probes in a row (3 min)
                                Interrupted          Uninterrupted lessons
      Estimate                  once every 41.3 min  64.75%
      If loss were independent  once every 85.3 min  90.39%
      Seen in this log          2 times in 60 min    4 of 6
      The log is shorter than 10 lessons, so the estimate is rough.

    """

  options = "--interval 1m --lesson 10m --dropout 3m --clock 100=2028-03-01T01:09:30"
  log = session(1, 60, n => 11 <= n <= 18 or 41 <= n <= 47)
  expect report_of(options, log) == expected
}

test "a clock that's impossible, or puts a probe outside the calendar, is refused" {
  for (anchor, message) in [
    ("1=2027-02-29T09:00", "a real time from 1970 to 9999"),
    ("0=1969-12-31T23:59:59", "a real time from 1970 to 9999"),
    ("2=1970-01-01T00:00", "puts probe 1 outside the years 1970 to 9999"),
    ("1=9999-12-31T23:59:59", "puts probe 2 outside the years 1970 to 9999"),
  ] {
    refusal = run("--clock {anchor}", "1 ok\n2 lost\n")
    expect refusal.exit_code == 2 and refusal.stdout == ""
    expect refusal.stderr.starts_with("lossburst: --clock") and refusal.stderr.contains(message)
  }
}

// A Friday, an hour of Saturday and a Monday morning, with a repeat, a late reply and a gap.
fn school_log() -> Text {
  session(0, 47, n => 3 <= n <= 8 or 22 <= n <= 29 or 41 <= n <= 44)
      .replace("\n1 ok\n", "\n1 ok\n1 ok\n")
      .replace("14 ok\n", "14 lost\n14 ok\n")
    + session(150, 155, _ => true)
    + session(438, 455, n => 443 <= n <= 446).replace("452 ok\n", "")
}

const school_options = "--interval 10m --lesson 40m --dropout 20m --clock 0=2027-02-05T08:00"
const school_hours = "--hours 09:00-12:00,13:00-15:00 --days mon-fri"

const school_report = """
  Log
    Probes        71, numbered 0 to 455 (11.8 h)
    Lost          28 (39.44%)
    Repeats       2
    Late replies  1
    Logger off    2.7 days
    Clock         Fri 2027-02-05 08:00:00 to Mon 2027-02-08 11:50:00

  Chosen hours
    Probes    47 (7.8 h)
    Lost      10 (21.28%)
    Left out  24

  Models (the lowest BIC wins)
    Model             Parameters  Log-likelihood   BIC
    independent loss           1           -24.3  52.5
    2 hidden states            4           -17.0  49.4  chosen
    3 hidden states            9           -15.8  66.3

  Hidden states
    State     Loss  Share of time  Mean stay
    good    <0.01%         78.72%        2 h
    bad    >99.99%         21.28%   32.7 min

  Bad spells
    Typical length  32.7 min on average
    How often       once every 2.6 h
    Labeled         4 in this log

  Likely bad spells
    Began                    First  Last  Length    Lost
    Fri 2027-02-05 09:00:00      6     8  30 min  3 of 3  may be longer
    Fri 2027-02-05 11:40:00     22    23  20 min  2 of 2  may be longer
    Fri 2027-02-05 14:50:00     41    41  10 min  1 of 1  may be longer
    Mon 2027-02-08 09:50:00    443   446  40 min  4 of 4

  Lessons of 40 min, interrupted by 2 lost probes in a row (20 min)
                              Interrupted       Uninterrupted lessons
    Estimate                  once every 3.7 h  76.20%
    If loss were independent  once every 4.7 h  88.35%
    Seen in this log          3 times in 7.8 h  8 of 10

  """

test "chosen hours get their own counts, and cut the spells at their ends" {
  expect report_of("{school_options} {school_hours}", school_log()) == school_report
}

test "hours alone are kept on every day, and days alone at every hour" {
  for (chosen, left_out) in [
    ("--hours 09:00-10:00", 53),
    ("--days sat", 65),
    ("--days mon-sun", 0),
  ] {
    expect report_of("{school_options} {chosen}", school_log()).contains("  Left out  {left_out}\n")
  }
}

test "the report on chosen hours is that of their lines alone, whatever the others say" (
  is_outage: [Bool; 16],
) {
  // The probes run from 08:00 to 15:50 on a Friday.
  kept = session(6, 23, n => is_outage[n / 3]) + session(30, 41, n => is_outage[n / 3])
  logs = [false, true].map(is_flipped => {
    kept
      + [(0, 5), (24, 29), (42, 47)]
        .map(((first, last)) => session(first, last, n => is_outage[n / 3] != is_flipped))
        .join("")
  })

  reports = logs.map(log => report_of("{school_options} {school_hours}", log))
  (log_section, after_log) = reports[0].cut_text("Chosen hours\n")
  expect after_log is not none and after_log == reports[1].cut_text("Chosen hours\n").1
  expect log_section == report_of(school_options, logs[0]).cut_text("Models").0
  expect reports[0].cut_text("Models").1 == report_of(school_options, kept).cut_text("Models").1
}

test "a log is refused for what's wrong in the hours left out, or if nothing is kept" {
  for (anchor, log, exit_code, message) in [
    ("1=2027-02-01T08:00", "1 lost\n700 ok\n1 ok\n3601 ok\n3602 ok\n", 1, "restarted"),
    ("1=2027-02-01T08:00", "1 late\n3601 ok\n", 1, "line 1: "),
    ("1=1970-01-01T00:00", "0 ok\n32401 ok\n", 2, "--clock puts probe 0 outside"),
    ("1=1970-01-01T00:00", "0 ok\n", 2, "--clock puts probe 0 outside"),
    ("1=1970-01-01T00:00", "0 ok\n1 late\n", 1, "line 2: "),
    ("1=2027-02-01T15:00", "1 ok\n2 lost\n3 ok\n", 1, "the chosen hours have no probes"),
  ] {
    refusal = run("--clock {anchor} --hours 09:00-15:00", log)
    expect refusal.exit_code == exit_code and refusal.stdout == ""
    expect refusal.stderr.contains(message)
  }
}

test "an option that's malformed, or lacks the clock that it needs, is named" {
  for (options, message) in [
    ("--days mon-fri", "--days needs --clock"),
    ("--hours 09:00-15:00", "--hours needs --clock"),
    ("--by-hour", "--by-hour needs --clock"),
    ("--clock 1=2027-02-01T09:00 --hours 09:00-09:00", "--hours"),
    ("--clock 1=2027-02-01T09:00 --days weekdays", "--days"),
  ] {
    refusal = run(options, "1 ok\n2 lost\n")
    expect refusal.exit_code == 2 and refusal.stdout == ""
    expect refusal.stderr.starts_with("lossburst: {message}")
  }
}

test "the hourly table comes last, and has just the kept probes" {
  expected = """
    By hour of the day
      Hour   Probes  Lost    Loss  Spells  Interruptions  Uninterrupted lessons
      09:00      12     4  33.33%       2              2                 1 of 2
      10:00      12     3  25.00%       0              0                 1 of 2
      11:00      11     2  18.18%       1              1                 1 of 1
      13:00       6     0   0.00%       0              0                 1 of 1
      14:00       6     1  16.67%       1              0                 1 of 1

    """

  expect report_of("{school_options} {school_hours} --by-hour", school_log())
    == "{school_report}\n{expected}"
}

test "hours may overlap and run past midnight, and so may their lessons" {
  expected = """
    Log
      Probes        60, numbered 1 to 60 (2.5 days)
      Lost          6 (10.00%)
      Repeats       0
      Late replies  0
      Logger off    never
      Clock         Sat 2027-02-06 20:00:00 to Tue 2027-02-09 07:00:00

    Chosen hours
      Probes    10 (10 h)
      Lost      3 (30.00%)
      Left out  50

    Models (the lowest BIC wins)
      Model             Parameters  Log-likelihood   BIC
      independent loss           1            -6.1  14.5  chosen
      2 hidden states            4            -6.1  21.4
      3 hidden states            9            -6.1  32.9

    Bad spells
      None, since no bursty model beats independent loss.

    Lessons of 2 h, interrupted by 1 lost probe (60 min)
                        Interrupted       Uninterrupted lessons
      Estimate          once every 4.8 h  49.00%
      Seen in this log  3 times in 10 h   2 of 4
      The log is shorter than 10 lessons, so the estimate is rough.

    By hour of the day
      Hour   Probes  Lost    Loss  Spells  Interruptions  Uninterrupted lessons
      00:00       2     1  50.00%       0              1                 0 of 2
      01:00       2     1  50.00%       0              1                 0 of 0
      21:00       2     0   0.00%       0              0                 2 of 2
      22:00       2     0   0.00%       0              0                 1 of 2
      23:00       2     1  50.00%       0              1                 0 of 2

    """

  options = "--interval 60m --lesson 120m --dropout 60m --clock 1=2027-02-06T20:00 "
    + "--hours 22:00-02:00,21:00-24:00 --days sun-mon --by-hour"
  log = session(1, 60, n => [4, 6, 28, 30, 53, 55].has(n))
  expect report_of(options, log) == expected
}

test "a spell and an interruption count in the hour of their first probe" {
  expected = """
    Log
      Probes        50, numbered 1 to 50 (35 s)
      Lost          7 (14.00%)
      Repeats       0
      Late replies  0
      Logger off    never
      Clock         Thu 2026-12-31 23:59:44 to Fri 2027-01-01 00:00:19

    Models (the lowest BIC wins)
      Model             Parameters  Log-likelihood   BIC
      independent loss           1           -20.2  44.4
      2 hidden states            4            -7.8  31.2  chosen
      3 hidden states            9            -7.3  49.8

    Hidden states
      State     Loss  Share of time  Mean stay
      good    <0.01%         86.00%     32.4 s
      bad    >99.99%         14.00%      5.3 s

    Bad spells
      Typical length  5.3 s on average
      How often       once every 37.7 s
      Labeled         1 in this log

    Likely bad spells
      Began                    First  Last  Length    Lost
      Thu 2026-12-31 23:59:56     18    24   4.9 s  7 of 7

    Lessons of 7 s, interrupted by 3 lost probes in a row (2.1 s)
                                Interrupted         Uninterrupted lessons
      Estimate                  once every 50.1 s   79.91%
      If loss were independent  once every 4.9 min  98.08%
      Seen in this log          1 time in 35 s      3 of 5
      The log is shorter than 10 lessons, so the estimate is rough.

    By hour of the day
      Hour   Probes  Lost    Loss  Spells  Interruptions  Uninterrupted lessons
      00:00      28     2   7.14%       0              0                 1 of 1
      23:00      22     5  22.73%       1              1                 0 of 0

    """

  options = "--interval 700ms --lesson 7s --dropout 2100ms --clock 30=2027-01-01T00:00:05 --by-hour"
  log = session(1, 50, n => 18 <= n <= 24)
  expect report_of(options, log) == expected
}

test "spells are joined one after another, across at most the time that's given" {
  expected = """
    Log
      Probes        120, numbered 1 to 120 (2 min)
      Lost          35 (29.17%)
      Repeats       0
      Late replies  0
      Logger off    never

    Models (the lowest BIC wins)
      Model             Parameters  Log-likelihood    BIC
      independent loss           1           -72.4  149.7
      2 hidden states            4           -33.7   86.5  chosen
      3 hidden states            9           -31.3  105.7

    Hidden states
      State     Loss  Share of time  Mean stay
      good    <0.01%         70.83%     17.3 s
      bad    >99.99%         29.17%      7.1 s

    Bad spells
      Typical length  7.1 s on average
      How often       once every 24.4 s
      Labeled         3 in this log (joined from 5)

    Likely bad spells
      First  Last  Length      Lost
         14    40    27 s  20 of 27
         47    53     7 s    7 of 7
         90    97     8 s    8 of 8

    Lessons of 20 s, interrupted by 3 lost probes in a row (3 s)
                                Interrupted        Uninterrupted lessons
      Estimate                  once every 33 s    38.18%
      If loss were independent  once every 56.9 s  70.93%
      Seen in this log          5 times in 2 min   2 of 6
      The log is shorter than 10 lessons, so the estimate is rough.

    """

  options = "--lesson 20s --join 5s"
  log = session(1, 120, n => n is 14..=20 | 26..=31 | 34..=40 | 47..=53 | 90..=97)
  expect report_of(options, log) == expected
}

test "the time to join across is rounded up to whole probes" {
  expected = """
    Log
      Probes        100, numbered 1 to 100 (3.3 min)
      Lost          32 (32.00%)
      Repeats       0
      Late replies  0
      Logger off    never

    Models (the lowest BIC wins)
      Model             Parameters  Log-likelihood    BIC
      independent loss           1           -62.7  130.0
      2 hidden states            4           -27.6   73.6  chosen
      3 hidden states            9           -25.8   93.0

    Hidden states
      State     Loss  Share of time  Mean stay
      good    <0.01%         68.00%     34.7 s
      bad    >99.99%         32.00%     16.3 s

    Bad spells
      Typical length  16.3 s on average
      How often       once every 51 s
      Labeled         3 in this log (joined from 4)

    Likely bad spells
      First  Last  Length      Lost
         11    29    38 s  16 of 19
         34    41    16 s    8 of 8
         75    82    16 s    8 of 8

    Lessons of 40 s, interrupted by 3 lost probes in a row (6 s)
                                Interrupted         Uninterrupted lessons
      Estimate                  once every 66.3 s   35.58%
      If loss were independent  once every 89.8 s   64.12%
      Seen in this log          4 times in 3.3 min  2 of 5
      The log is shorter than 10 lessons, so the estimate is rough.

    """

  options = "--interval 2s --lesson 40s --dropout 6s --join 5s"
  log = session(1, 100, n => n is 11..=18 | 22..=29 | 34..=41 | 75..=82)
  expect report_of(options, log) == expected
}

test "a joined spell counts each loss between its parts once" {
  expected = """
    Log
      Probes        300, numbered 1 to 300 (5 min)
      Lost          50 (16.67%)
      Repeats       2
      Late replies  1
      Logger off    never

    Models (the lowest BIC wins)
      Model             Parameters  Log-likelihood    BIC
      independent loss           1          -135.2  276.0
      2 hidden states            4           -75.2  173.1  chosen
      3 hidden states            9           -74.1  199.6

    Hidden states
      State     Loss  Share of time  Mean stay
      good     4.59%         87.34%     81.7 s
      bad    >99.99%         12.66%     11.8 s

    Bad spells
      Typical length  11.8 s on average
      How often       once every 93.5 s
      Labeled         2 in this log (joined from 3)

    Likely bad spells
      First  Last  Length      Lost
         41    84    44 s  25 of 44
        181   194    14 s  14 of 14

    Lessons of 20 s, interrupted by 3 lost probes in a row (3 s)
                                Interrupted         Uninterrupted lessons
      Estimate                  once every 109.7 s  74.75%
      If loss were independent  once every 4.3 min  93.14%
      Seen in this log          3 times in 5 min    11 of 15

    """

  strays = [8, 27, 62, 98, 120, 139, 163, 215, 236, 251, 277, 290]
  options = "--lesson 20s --join 30s"
  log = session(1, 300, n => strays.has(n) or 41 <= n <= 52 or 73 <= n <= 84 or 181 <= n <= 194)
    .replace("\n62 lost\n", "\n62 lost\n62 lost\n")
    .replace("\n67 ok\n", "\n67 lost\n67 ok\n")
  expect report_of(options, log) == expected
}

test "a joined spell that fills the log may be longer, but its parts are still timed" {
  expected = """
    Log
      Probes        60, numbered 1 to 60 (60 s)
      Lost          26 (43.33%)
      Repeats       0
      Late replies  0
      Logger off    never

    Models (the lowest BIC wins)
      Model             Parameters  Log-likelihood   BIC
      independent loss           1           -41.1  86.2
      2 hidden states            4           -15.4  47.2  chosen
      3 hidden states            9           -14.6  66.0

    Hidden states
      State     Loss  Share of time  Mean stay
      good    <0.01%         56.67%       17 s
      bad    >99.99%         43.33%       13 s

    Bad spells
      Typical length  13 s on average
      How often       once every 30 s
      Labeled         1 in this log (joined from 3)

    Likely bad spells
      First  Last  Length      Lost
          1    60    60 s  26 of 60  may be longer

    Lessons of 20 s, interrupted by 3 lost probes in a row (3 s)
                                Interrupted        Uninterrupted lessons
      Estimate                  once every 35.2 s  26.81%
      If loss were independent  once every 21.7 s  35.58%
      Seen in this log          3 times in 60 s    0 of 3
      The log is shorter than 10 lessons, so the estimate is rough.

    """

  options = "--lesson 20s --join 60m"
  log = session(1, 60, n => n is 1..=9 | 26..=33 | 52..=60)
  expect report_of(options, log) == expected
}

test "nothing is said of joining if no spells were joined" {
  expected = """
    Log
      Probes        80, numbered 1 to 80 (80 s)
      Lost          16 (20.00%)
      Repeats       0
      Late replies  0
      Logger off    never

    Models (the lowest BIC wins)
      Model             Parameters  Log-likelihood   BIC
      independent loss           1           -40.0  84.4
      2 hidden states            4           -15.1  47.8  chosen
      3 hidden states            9           -14.2  67.9

    Hidden states
      State     Loss  Share of time  Mean stay
      good    <0.01%         80.00%     33.5 s
      bad    >99.99%         20.00%      8.4 s

    Bad spells
      Typical length  8.4 s on average
      How often       once every 41.9 s
      Labeled         2 in this log

    Likely bad spells
      First  Last  Length    Lost
         11    18     8 s  8 of 8
         51    58     8 s  8 of 8

    Lessons of 20 s, interrupted by 3 lost probes in a row (3 s)
                                Interrupted         Uninterrupted lessons
      Estimate                  once every 54 s     57.07%
      If loss were independent  once every 2.6 min  88.76%
      Seen in this log          2 times in 80 s     2 of 4
      The log is shorter than 10 lessons, so the estimate is rough.

    """

  options = "--lesson 20s --join 30s"
  log = session(1, 80, n => n is 11..=18 | 51..=58)
  expect report_of(options, log) == expected
}

// Eleven outages that are far apart, and then three shorter ones that are close together.
fn flapping_log() -> Text {
  session(1, 400, n => {
    n is 11..=18 | 41..=49 | 71..=77 | 101..=110 | 131..=138 | 161..=167
      or n is 191..=199 | 221..=231 | 251..=257 | 281..=288 | 311..=322
      or n is 351..=355 | 360..=364 | 369..=373
  })
}

test "the ten longest spells are picked after joining" {
  expected = """
    Log
      Probes        400, numbered 1 to 400 (6.7 min)
      Lost          111 (27.75%)
      Repeats       0
      Late replies  0
      Logger off    never

    Models (the lowest BIC wins)
      Model             Parameters  Log-likelihood    BIC
      independent loss           1          -236.2  478.5
      2 hidden states            4           -98.4  220.7  chosen
      3 hidden states            9           -92.6  239.1

    Hidden states
      State     Loss  Share of time  Mean stay
      good    <0.01%         72.25%     20.8 s
      bad    >99.99%         27.75%        8 s

    Bad spells
      Typical length  8 s on average
      How often       once every 28.8 s
      Labeled         12 in this log (joined from 14)

    The 10 longest likely bad spells (--all-spells lists the rest)
      First  Last  Length      Lost
         11    18     8 s    8 of 8
         41    49     9 s    9 of 9
         71    77     7 s    7 of 7
        101   110    10 s  10 of 10
        131   138     8 s    8 of 8
        191   199     9 s    9 of 9
        221   231    11 s  11 of 11
        281   288     8 s    8 of 8
        311   322    12 s  12 of 12
        351   373    23 s  15 of 23

    Lessons of 20 s, interrupted by 3 lost probes in a row (3 s)
                                Interrupted          Uninterrupted lessons
      Estimate                  once every 37.6 s    42.25%
      If loss were independent  once every 64.8 s    74.16%
      Seen in this log          14 times in 6.7 min  7 of 20

    """

  options = "--lesson 20s --join 10s"
  log = flapping_log()
  expect report_of(options, log) == expected
}

test "a joined spell counts once, in the hour of its first probe" {
  expected = """
    Log
      Probes        180, numbered 1 to 180 (3 h)
      Lost          25 (13.89%)
      Repeats       0
      Late replies  0
      Logger off    never
      Clock         Mon 2027-02-01 09:00:00 to Mon 2027-02-01 11:59:00

    Models (the lowest BIC wins)
      Model             Parameters  Log-likelihood    BIC
      independent loss           1           -72.5  150.3
      2 hidden states            4           -24.1   69.0  chosen
      3 hidden states            9           -22.7   92.2

    Hidden states
      State     Loss  Share of time  Mean stay
      good    <0.01%         86.11%   53.1 min
      bad    >99.99%         13.89%    8.6 min

    Bad spells
      Typical length  8.6 min on average
      How often       once every 61.6 min
      Labeled         2 in this log (joined from 3)

    Likely bad spells
      Began                    First  Last  Length      Lost
      Mon 2027-02-01 09:47:00     48    70  23 min  16 of 23
      Mon 2027-02-01 11:19:00    140   148   9 min    9 of 9

    Lessons of 30 min, interrupted by 3 lost probes in a row (3 min)
                                Interrupted        Uninterrupted lessons
      Estimate                  once every 79 min  59.97%
      If loss were independent  once every 7.2 h   93.66%
      Seen in this log          3 times in 3 h     3 of 6
      The log is shorter than 10 lessons, so the estimate is rough.

    By hour of the day
      Hour   Probes  Lost    Loss  Spells  Interruptions  Uninterrupted lessons
      09:00      60     8  13.33%       1              1                 1 of 1
      10:00      60     8  13.33%       0              1                 0 of 1
      11:00      60     9  15.00%       1              1                 0 of 1

    """

  options =
    "--interval 1m --lesson 30m --dropout 3m --clock 1=2027-02-01T09:00 " + "--by-hour --join 10m"
  log = session(1, 180, n => n is 48..=55 | 63..=70 | 140..=148)
  expect report_of(options, log) == expected
}

test "a --join that isn't a time of more than zero is refused" {
  for time in ["0s", "-5s", "5", "soon", ""] {
    refusal = run("--join {time}", "1 ok\n2 lost\n3 ok\n")
    expect refusal.exit_code == 2 and refusal.stdout == ""
    expect refusal.stderr.starts_with("lossburst: --join")
  }
}

test "--all-spells lists the joined spells, and ten or fewer need no short list" {
  full_list = report_of("--join 10s --all-spells", flapping_log())
  expect listed_spells(full_list).size == 12 and listed_spells(full_list).last() == (351, 373)

  // Only the gaps of 22 probes or fewer are closed.
  short_list = report_of("--join 22s", flapping_log())
  expect short_list.contains("  5 in this log (joined from 14)\n\nLikely bad spells\n")
  expect listed_spells(short_list) == [(11, 77), (101, 167), (191, 257), (281, 322), (351, 373)]
}

// The first and last probes of each spell, in a report that has no clock.
fn listed_spells(report: Str) -> List<(Int, Int)> {
  report.lines().filter_map(row => {
    (try row.words().get(0)?.to_int(), try row.words().get(1)?.to_int())
  })
}

test "spells aren't joined across time off, or hours that are left out" {
  log = session(1, 80, n => n is 11..=18 | 31..=38 | 51..=58).replace("\n45 ok\n", "\n")
  expect listed_spells(report_of("--join 60m", log)) == [(11, 38), (51, 58)]

  // Only Friday morning's two spells have nothing but kept probes between them.
  expected = """
      Labeled         3 in this log (joined from 4)

    Likely bad spells
      Began                    First  Last  Length     Lost
      Fri 2027-02-05 09:00:00      6    23     3 h  5 of 18  may be longer
      Fri 2027-02-05 14:50:00     41    41  10 min   1 of 1  may be longer
      Mon 2027-02-08 09:50:00    443   446  40 min   4 of 4

    """

  expect report_of("{school_options} {school_hours} --join 100h", school_log()).contains(expected)
}

// All but the count and the list of spells.
fn other_figures(report: Str) -> List<Text> {
  report.split_text("\n\n")
    .filter(section => not section.starts_with("Likely bad spells"))
    .map(section => section.cut_text("  Labeled ").0)
}

test "joining loses no spell, labels no time off, and changes no other figure" (
  stretches: [(Outcome, Bool); 12],
) {
  outcomes = [Outcome.answered] + stretches.flat_map(((outcome, is_long)) => {
    List.filled(if is_long { 12 } else { 5 }, outcome)
  })

  log = samples.probes_of(outcomes).map(probe => line(probe.number, probe.is_lost)).join("")
  plain = report_of("--lesson 20s --all-spells", log)
  joined = report_of("--lesson 20s --all-spells --join 12s", log)
  expect other_figures(joined) == other_figures(plain) and plain.contains("Estimate")

  wholes = listed_spells(joined)
  expect wholes.all(((first, last)) => not outcomes[first..=last].has(:off))
  for (from, to) in listed_spells(plain) {
    expect wholes.count(((first, last)) => first <= from and to <= last) == 1
  }
}

test "an estimate that's far above what was seen gets a warning" {
  expected = """
    Log
      Probes        100, numbered 1 to 100 (100 s)
      Lost          8 (8.00%)
      Repeats       0
      Late replies  0
      Logger off    never

    Models (the lowest BIC wins)
      Model             Parameters  Log-likelihood   BIC
      independent loss           1           -27.9  60.4  chosen
      2 hidden states            4           -27.8  74.0
      3 hidden states            9           -26.0  93.4

    Bad spells
      None, since no bursty model beats independent loss.

    Lessons of 10 s, interrupted by 1 lost probe (1 s)
                        Interrupted        Uninterrupted lessons
      Estimate          once every 13.6 s  43.44%
      Seen in this log  7 times in 100 s   2 of 10
      The estimate is far from what was seen, so the model may not suit this link.

    """

  options = "--lesson 10s --dropout 1s"
  log = session(1, 100, n => [2, 14, 23, 34, 57, 64, 80, 81].has(n))
  expect report_of(options, log) == expected
}

test "an estimate that's far below what was seen gets a warning" {
  expected = """
    Log
      Probes        100, numbered 1 to 100 (100 s)
      Lost          9 (9.00%)
      Repeats       0
      Late replies  0
      Logger off    never

    Models (the lowest BIC wins)
      Model             Parameters  Log-likelihood    BIC
      independent loss           1           -30.3   65.1  chosen
      2 hidden states            4           -29.7   77.7
      3 hidden states            9           -29.3  100.0

    Bad spells
      None, since no bursty model beats independent loss.

    Lessons of 10 s, interrupted by 1 lost probe (1 s)
                        Interrupted        Uninterrupted lessons
      Estimate          once every 12.2 s  38.94%
      Seen in this log  8 times in 100 s   6 of 10
      The estimate is far from what was seen, so the model may not suit this link.

    """

  options = "--lesson 10s --dropout 1s"
  log = session(1, 100, n => [11, 14, 15, 25, 30, 73, 75, 78, 88].has(n))
  expect report_of(options, log) == expected
}

test "an estimate within 20 points of ten whole lessons gets no warning" {
  expected = """
    Log
      Probes        100, numbered 1 to 100 (100 s)
      Lost          9 (9.00%)
      Repeats       0
      Late replies  0
      Logger off    never

    Models (the lowest BIC wins)
      Model             Parameters  Log-likelihood   BIC
      independent loss           1           -30.3  65.1  chosen
      2 hidden states            4           -30.2  78.9
      3 hidden states            9           -27.7  96.9

    Bad spells
      None, since no bursty model beats independent loss.

    Lessons of 10 s, interrupted by 1 lost probe (1 s)
                        Interrupted        Uninterrupted lessons
      Estimate          once every 12.2 s  38.94%
      Seen in this log  8 times in 100 s   2 of 10

    """

  options = "--lesson 10s --dropout 1s"
  log = session(1, 100, n => [9, 18, 19, 26, 35, 61, 76, 85, 95].has(n))
  expect report_of(options, log) == expected
}

test "a sparse log gets a warning, however many probes it has" {
  expected = """
    Log
      Probes        50, numbered 60 to 3000 (50 s)
      Lost          0 (0.00%)
      Repeats       0
      Late replies  0
      Logger off    48.2 min

    Models (the lowest BIC wins)
      Model             Parameters  Log-likelihood  BIC
      independent loss           1             0.0  3.9  chosen

    Bad spells
      None, since no bursty model beats independent loss.

    Lessons of 5 s, interrupted by 3 lost probes in a row (3 s)
                        Interrupted            Uninterrupted lessons
      Estimate          less than once a year  >99.99%
      Seen in this log  0 times in 50 s        no whole lesson was logged
      Fewer than 10 whole lessons were logged, so the estimate may be far out.

    """

  options = "--lesson 5s"
  log = List.filled_by(50, at => "{60 * (at + 1)} ok\n").join("")
  expect report_of(options, log) == expected
}

test "one missing line can leave too few whole lessons" {
  expected = """
    Log
      Probes        50, numbered 1 to 51 (50 s)
      Lost          0 (0.00%)
      Repeats       0
      Late replies  0
      Logger off    1 s

    Models (the lowest BIC wins)
      Model             Parameters  Log-likelihood  BIC
      independent loss           1             0.0  3.9  chosen

    Bad spells
      None, since no bursty model beats independent loss.

    Lessons of 5 s, interrupted by 3 lost probes in a row (3 s)
                        Interrupted            Uninterrupted lessons
      Estimate          less than once a year  >99.99%
      Seen in this log  0 times in 50 s        9 of 9
      Fewer than 10 whole lessons were logged, so the estimate may be far out.

    """

  options = "--lesson 5s"
  log = session(1, 2, _ => false) + session(4, 51, _ => false)
  expect report_of(options, log) == expected
}

// Five outages of three probes or more, and five shorter ones, the last of which ends the log.
fn ragged_log() -> Text {
  session(1, 120, n => {
    n is 43..=49 | 54..=59 | 62..=69 | 78..=83 | 99..=101 or n is 39 | 74 | 75 | 91 | 94 | 95 | 120
  })
}

test "a stretch of under three probes isn't a spell, unless it may be longer" {
  expected = """
    Log
      Probes        120, numbered 1 to 120 (2 min)
      Lost          37 (30.83%)
      Repeats       0
      Late replies  0
      Logger off    never

    Models (the lowest BIC wins)
      Model             Parameters  Log-likelihood    BIC
      independent loss           1           -74.1  153.1
      2 hidden states            4           -51.2  121.5  chosen
      3 hidden states            9           -48.7  140.5

    Hidden states
      State     Loss  Share of time  Mean stay
      good    <0.01%         69.17%      8.6 s
      bad    >99.99%         30.83%      3.8 s

    Bad spells
      Typical length  3.8 s on average
      How often       once every 12.4 s
      Labeled         6 in this log

    Likely bad spells
      First  Last  Length    Lost
         43    49     7 s  7 of 7
         54    59     6 s  6 of 6
         62    69     8 s  8 of 8
         78    83     6 s  6 of 6
         99   101     3 s  3 of 3
        120   120     1 s  1 of 1  may be longer

    Lessons of 20 s, interrupted by 5 lost probes in a row (5 s)
                                Interrupted         Uninterrupted lessons
      Estimate                  once every 41.7 s   58.50%
      If loss were independent  once every 8.6 min  96.85%
      Seen in this log          4 times in 2 min    4 of 6
      The log is shorter than 10 lessons, so the estimate is rough.

    """

  options = "--lesson 20s --dropout 5s"
  log = ragged_log()
  expect report_of(options, log) == expected
}

test "a stretch that's too short for a spell doesn't help to join others" {
  expected = """
    Log
      Probes        120, numbered 1 to 120 (2 min)
      Lost          37 (30.83%)
      Repeats       0
      Late replies  0
      Logger off    never

    Models (the lowest BIC wins)
      Model             Parameters  Log-likelihood    BIC
      independent loss           1           -74.1  153.1
      2 hidden states            4           -51.2  121.5  chosen
      3 hidden states            9           -48.7  140.5

    Hidden states
      State     Loss  Share of time  Mean stay
      good    <0.01%         69.17%      8.6 s
      bad    >99.99%         30.83%      3.8 s

    Bad spells
      Typical length  3.8 s on average
      How often       once every 12.4 s
      Labeled         4 in this log (joined from 6)

    Likely bad spells
      First  Last  Length      Lost
         43    69    27 s  21 of 27
         78    83     6 s    6 of 6
         99   101     3 s    3 of 3
        120   120     1 s    1 of 1  may be longer

    Lessons of 20 s, interrupted by 3 lost probes in a row (3 s)
                                Interrupted        Uninterrupted lessons
      Estimate                  once every 22.8 s  29.98%
      If loss were independent  once every 49.3 s  66.97%
      Seen in this log          5 times in 2 min   3 of 6
      The log is shorter than 10 lessons, so the estimate is rough.

    """

  options = "--lesson 20s --join 5s"
  log = ragged_log()
  expect report_of(options, log) == expected
}

test "a stretch that's as long as --dropout is a spell" {
  expected = """
    Log
      Probes        120, numbered 1 to 120 (2 min)
      Lost          37 (30.83%)
      Repeats       0
      Late replies  0
      Logger off    never

    Models (the lowest BIC wins)
      Model             Parameters  Log-likelihood    BIC
      independent loss           1           -74.1  153.1
      2 hidden states            4           -51.2  121.5  chosen
      3 hidden states            9           -48.7  140.5

    Hidden states
      State     Loss  Share of time  Mean stay
      good    <0.01%         69.17%      8.6 s
      bad    >99.99%         30.83%      3.8 s

    Bad spells
      Typical length  3.8 s on average
      How often       once every 12.4 s
      Labeled         8 in this log

    Likely bad spells
      First  Last  Length    Lost
         43    49     7 s  7 of 7
         54    59     6 s  6 of 6
         62    69     8 s  8 of 8
         74    75     2 s  2 of 2
         78    83     6 s  6 of 6
         94    95     2 s  2 of 2
         99   101     3 s  3 of 3
        120   120     1 s  1 of 1  may be longer

    Lessons of 20 s, interrupted by 2 lost probes in a row (2 s)
                                Interrupted        Uninterrupted lessons
      Estimate                  once every 16.8 s  16.27%
      If loss were independent  once every 15.2 s  21.38%
      Seen in this log          7 times in 2 min   3 of 6
      The log is shorter than 10 lessons, so the estimate is rough.

    """

  options = "--lesson 20s --dropout 2s"
  log = ragged_log()
  expect report_of(options, log) == expected
}

test "a stretch that's too short for a spell only adds losses to its hour" {
  text = report_of("--clock 1=2027-02-01T09:00 --by-hour", ragged_log())
  expect text.contains("  09:00     120    37  30.83%       6              5 ")
}

test "a stretch that's too short for a spell doesn't time the others" {
  log = session(1, 200, n => 10 <= n % 20 <= 11) + session(1001, 1008, _ => true)
  expect report_of("--dropout 2s", log).count("unknown") == 0
  expect report_of("--dropout 3s", log).count("unknown") == 5
}
