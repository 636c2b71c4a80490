// These tests run the real main on a simulated machine.
import server/scenarios { CommandResult, run_command }
import ./runs { Outcome }
import ./samples

with scenarios

// Runs the command, with `log` as its standard input.
fn run(options: Str, log: Str, files: [(Str, [u8])] = []) -> CommandResult {
  var outcome: CommandResult? = none
  scenarios.run(main, autostart: false, files: files, () => {
    outcome = run_command(options, input: log)
  })

  outcome else panic("the scene has run")
}

// The same for a command that has to succeed.
fn report_of(options: Str, log: Str) -> Text {
  outcome = run(options, log)
  expect outcome.exit_code == 0 and outcome.stderr == ""
  outcome.stdout
}

const saved_reports = embed "command/reports/"

// A test first expects the lines that it's about, and then compares every other figure with this.
fn saved(name: Str) -> Text {
  (_, text) = saved_reports.first_where(((file, _)) => file == "{name}.txt")
    else panic("the test names a file in reports/")
  text.utf8_lossy()
}

// The other cells of the first row that begins with this one.
fn cells_after(first: Str, report: Str) -> List<Text> {
  for row in report.lines() {
    cells = row.split_text("  ").map(cell => "{cell.trim()}").filter(cell => cell != "")
    if cells.first() == first { return cells[1..] }
  }

  panic("the report has that row")
}

const untidy_log = "# Monday\n2 ok\n1 ok\r\n3 lost\n2 ok\n\n4 lost\n3 ok\n605 ok"

fn line(number: Int, is_lost: Bool) -> Text { "{number} {if is_lost { "lost" } else { "ok" }}\n" }

// The lines for these probe numbers.
fn session(first: Int, last: Int, is_lost: fn(Int) -> Bool) -> Text {
  List.filled_by(last - first + 1, at => line(first + at, is_lost(first + at))).join("")
}

// Ten minutes in which 12 probes are lost, either all together or far apart.
fn bunched_log() -> Text { session(0, 599, n => 100 <= n < 112) }
fn scattered_log() -> Text { session(0, 599, n => n % 50 == 7) }

test "repeats, late replies and time off aren't counted as probes or as loss" {
  expected = """
    Log
      Probes        5, numbered 1 to 605 (5 s)
      Lost          1 (20.00%)
      Repeats       2
      Late replies  1
      Logger off    10 min

    """

  expect report_of("", untidy_log).starts_with(expected)
  expect report_of("--interval 1m", untidy_log).contains("Logger off    10 h\n")
}

test "a log gives the same report from a file as from standard input" {
  expect run("log", "", files: [("log", untidy_log)]) == run(each("", "-"), untidy_log)
}

fn chosen_row(report: Str) -> Text {
  report.lines().filter(row => row.ends_with("chosen")).join("\n")
}

test "the same loss gets a different model when it's bunched" {
  // 12 ln 0.02 + 588 ln 0.98 is -58.8, and twice that with a penalty of ln 600 is 124.0.
  expect chosen_row(report_of("", scattered_log()))
    == "  independent loss           1           -58.8  124.0  chosen"
  expect chosen_row(report_of("", bunched_log())).starts_with("  2 hidden states")
}

test "a burst is labeled, and scattered loss isn't" {
  spells = """
    Likely bad spells
      First  Last  Length      Lost
        100   111    12 s  12 of 12

    """

  expect report_of("", bunched_log()).contains(spells)
  expect report_of("", scattered_log()).contains("Bad spells\n  None")
}

test "time off in a burst isn't labeled" {
  spells = """
      First  Last  Length    Lost
        100   103     4 s  4 of 4  may be longer
        106   111     6 s  6 of 6  may be longer

    """

  log = bunched_log().replace("104 lost\n105 lost\n", "")
  expect report_of("", log).contains(spells)
}

test "losses just after the logger starts aren't stretched into its time off" {
  // The logger runs for half an hour a day, and loses 9 probes each time, while the modem starts.
  var log = ""
  for day in 0..5 {
    log.add(session(86_400 * day, 86_400 * day + 1799, n => n % 86_400 < 9))
  }

  text = report_of("", log)
  expect text.contains("  Lost          45 (0.50%)\n")
  expect text.contains("  bad    >99.99%          0.50% ")

  // No spell's beginning was seen, so the model may make them a little longer than their labels.
  length = text.lines().first_where(row => row.starts_with("  Typical length")) else ""
  expect length.ends_with(" s on average")
  expect length.words().get(2)?.to_float() is some(seconds) and 9.0 <= seconds <= 11.0
}

test "an outage that nobody saw begin or end has no length or rate" {
  expected = """
    Hidden states
      State     Loss  Share of time  Mean stay
      good    <0.01%         50.00%    unknown
      bad    >99.99%         50.00%    unknown

    Bad spells
      Typical length  unknown, since no spell was seen to begin or end
      How often       unknown
      Labeled         1 in this log

    Likely bad spells
          First       Last  Length      Lost
      100000001  100000030    30 s  30 of 30  may be longer

    Lessons of 10 s, interrupted by 3 lost probes in a row (3 s)
                                Interrupted      Uninterrupted lessons
      Estimate                  unknown          50.00%
      If loss were independent  once every 16 s  49.22%
      Seen in this log          1 time in 60 s   3 of 6
      The log is shorter than 10 lessons, so the estimate is rough.

    """

  log = session(1, 30, _ => false) + session(100_000_001, 100_000_030, _ => true)
  expect report_of("--lesson 10s", log).ends_with(expected)
}

test "an unseen spell that had some replies keeps its rate of interruptions" {
  answered = [1004, 1010, 1015, 1023, 1029, 1038]
  log = session(1, 40, _ => false) + session(1001, 1040, n => not answered.has(n))
  expected = """
      good   <0.01%         50.00%    unknown
      bad    85.00%         50.00%    unknown

    Bad spells
      Typical length  unknown, since no spell was seen to begin or end
      How often       unknown

    """

  text = report_of("--lesson 10s", log)
  expect text.contains(expected)
  expect text.contains("  Estimate                  once every 21.6 s  50.67%\n")
}

test "a spell that was only seen to end is still timed" {
  log = session(1, 30, _ => false) + session(1001, 1045, n => n <= 1015)
  expected = """
      good    <0.01%         80.00%    111.6 s
      bad    >99.99%         20.00%     27.9 s

    Bad spells
      Typical length  27.9 s on average
      How often       once every 2.3 min

    """

  text = report_of("--lesson 10s", log)
  expect text.contains(expected)
  expect text.contains("  Estimate                  once every 2.5 min  76.80%\n")
}

test "only the ten longest spells are listed, unless all are asked for" {
  // These twelve bursts last from 3 to 14 probes.
  log = session(0, 599, n => 10 <= n % 50 < 13 + n / 50)
  short_list = report_of("", log)
  full_list = report_of("--all-spells", log)
  expect short_list.contains("12 in this log")
  for length in 3..=14 {
    expect short_list.contains(" {length} of {length}\n") == (length > 4)
    expect full_list.contains(" {length} of {length}\n")
  }
}

test "the lesson's figures follow the options" {
  // Ten probes all get through with a chance of 0.98^10. A loss follows a reply once in 51 probes.
  expected = """
    Lessons of 10 min, interrupted by 1 lost probe (60 s)
                        Interrupted        Uninterrupted lessons
      Estimate          once every 51 min  81.71%
      Seen in this log  12 times in 10 h   48 of 60

    """

  expect report_of("--interval 1m --lesson 10m", scattered_log()).ends_with(expected)
}

test "a dropout is rounded up to whole probes, and may be as long as the lesson" {
  // The log's one outage lasts for 12 probes.
  for (options, heading, seen) in [
    ("--dropout 12s", "45 min, interrupted by 12 lost probes in a row (12 s)", "1 time"),
    ("--dropout 12001ms", "45 min, interrupted by 13 lost probes in a row (13 s)", "0 times"),
    (
      "--dropout 4500ms --lesson 4500ms",
      "5 s, interrupted by 5 lost probes in a row (5 s)",
      "1 time",
    ),
  ] {
    text = report_of(options, bunched_log())
    expect text.contains("Lessons of {heading}\n") and text.contains(" {seen} in 10 min")
  }
}

test "bunched loss is set beside independent loss, and a short log gets a warning" {
  expected = """
    Lessons of 45 min, interrupted by 3 lost probes in a row (3 s)
                                Interrupted          Uninterrupted lessons
      Estimate                  once every 12.1 min  2.19%
      If loss were independent  once every 35.4 h    97.91%
      Seen in this log          1 time in 10 min     no whole lesson was logged
      The log is shorter than 10 lessons, so the estimate is rough.

    """

  expect report_of("", bunched_log()).ends_with(expected)
}

test "a dead link and a perfect one each get a sensible estimate" {
  expect report_of("", session(0, 599, _ => true)).contains("all the time      <0.01%")
  expect report_of("", session(0, 599, _ => false)).contains("less than once a year  >99.99%")
}

test "a bad log is refused, with no report" {
  expect run("", "1 ok\n\n2 lo")
    == CommandResult { exit_code: 1, stderr: "lossburst: line 3: a result is \"ok\" or \"lost\"\n" }

  expect run("", "# nothing\n")
    == CommandResult { exit_code: 1, stderr: "lossburst: the log has no probes\n" }
  expect run("x", "")
    == CommandResult { exit_code: 2, stderr: "lossburst: \"x\": no such file or folder\n" }
}

test "a bad line stops the run, wherever it is" {
  before = each("", "1 ok\n# note\n")
  bad_line = each("7", "7 ok 8 ok", "x lost", "7 late", "7 ok # rain\r8 lost")
  after = each("", "\n9 ok\n")
  refusal = run("", "{before}{bad_line}{after}")
  expect refusal.exit_code == 1 and refusal.stdout == ""
  expect refusal.stderr.starts_with("lossburst: line {before.count("\n") + 1}: ")
}

test "a log whose numbering restarts is refused" {
  // A probe goes out each minute. Five of the first 20 are lost, and then the numbers start again.
  log = session(1, 20, n => 5 <= n <= 9) + session(1, 20, _ => false)
  expect run("--interval 1m --dropout 1m", log) == CommandResult {
    exit_code: 1,
    stderr: "lossburst: line 25: probe 5 had the opposite result long before, so the numbering "
      + "may have restarted (a longer --max-late allows later replies)\n",
  }
}

test "a reply may be ten minutes late, or as late as --max-late says" {
  for (options, log) in [
    ("", "1 lost\n601 ok\n1 ok\n"),
    ("--max-late 600500ms", "1 lost\n602 ok\n1 ok\n"),
    ("--max-late 1ms", "1 lost\n2 ok\n1 ok\n"),
  ] {
    expect report_of(options, log)
      .contains("  Lost          0 (0.00%)\n  Repeats       1\n  Late replies  1\n")
  }

  for (options, log, line_number) in [
    ("", "# station 7\n1 ok\n602 ok\n1 ok\n1 lost\n", 5),
    ("--max-late 600500ms", "1 lost\n\n603 ok\n1 ok\n", 4),
    ("--max-late 1ms", "1 lost\n3 ok\n1 ok\n", 3),
  ] {
    refusal = run(options, log)
    expect refusal.exit_code == 1 and refusal.stdout == ""
    expect refusal.stderr.starts_with("lossburst: line {line_number}: probe 1 ")
  }
}

test "logs that were joined out of order, and given twice, aren't a restart" {
  expected = """
    Log
      Probes        4, numbered 1 to 5001 (4 s)
      Lost          0 (0.00%)
      Repeats       6
      Late replies  1

    """

  log = "5000 ok\n5001 ok\n1 lost\n2 ok\n1 ok\n".repeat(2)
  expect report_of("", log).starts_with(expected)
}

// With so few numbers, most generated logs have lines that disagree.
type FewNumbers = Int where 0 <= it < 6

// An entry that's none is a line with no probe on it.
fn log_of(entries: [(FewNumbers, Bool)?]) -> Text {
  entries
    .map(entry => match entry {
      some((number, is_lost)) => line(number, is_lost)
      none => "# a comment\n"
    })
    .join("")
}

// The rule, one probe at a time. Returns the line number and the probe's number to report.
fn plain_restart(entries: [(FewNumbers, Bool)?], max_late: Int) -> (Int, Int)? {
  var found = List<(Int, Int)>()
  for number in 0..6 {
    lost = entries.find((number, true)) else continue
    answered = entries.find((number, false)) else continue
    between = entries[min(lost, answered) + 1..max(lost, answered)]
    if between.any(entry => entry is some((other, _)) and other > number + max_late) {
      found.push((max(lost, answered) + 1, number))
    }
  }

  found.min()
}

test "a log is refused just if a probe's result changes too late" (
  entries: [(FewNumbers, Bool)?; 10],
) {
  log = log_of(entries) + "9 ok\n"

  // The ten minutes that a reply may take are two probes.
  outcome = run("--interval 5m", log)
  if plain_restart(entries, 2) is some((line_number, number)) {
    expect outcome.exit_code == 1 and outcome.stdout == ""
    expect outcome.stderr.starts_with("lossburst: line {line_number}: probe {number} ")
  } else {
    expect outcome.exit_code == 0 and outcome.stderr == ""
  }
}

test "a logger that keeps restarting is refused, or is told its true loss" (
  sessions: [[Bool; 3]; 3],
) {
  // Each session has 20 probes, a minute apart, and its first three may be lost.
  var log = "", lost = 0
  for losses in sessions {
    log.add(session(0, 19, n => n < 3 and losses[n]))
    lost += losses.count(is_lost => is_lost)
  }

  outcome = run("--interval 1m", log)
  if outcome.stdout == "" {
    expect outcome.exit_code == 1 and outcome.stderr.contains("may have restarted")
  } else {
    expect outcome.stdout.contains(" ({(100.0 * F64(lost) / 60.0).to_fixed(2)}%)\n  Repeats")
  }
}

test "a bad option is refused" {
  for (options, message) in [
    ("--interval 0s", "must be more than zero"),
    ("--max-late 0s", "must be more than zero"),
    ("--lesson 2s", "--dropout is longer than --lesson"),
  ] {
    refusal = run(options, "1 ok\n2 lost\n")
    expect refusal.exit_code == 2
    expect refusal.stderr.contains(message)
  }
}

test "a clock dates the log and its spells" {
  options = "--interval 1m --lesson 10m --dropout 3m --clock 100=2028-03-01T01:09:30"
  log = session(1, 60, n => 11 <= n <= 18 or 41 <= n <= 47)
  report = report_of(options, log)
  expect report.contains("Clock         Tue 2028-02-29 23:30:30 to Wed 2028-03-01 00:29:30\n")
  expect report.contains("Tue 2028-02-29 23:40:30     11    18 ")
  expect report.contains("Wed 2028-03-01 00:10:30     41    47 ")
  expect report == saved("dated")
}

test "a clock that's impossible, or puts a probe outside the calendar, is refused" {
  for (anchor, message) in [
    ("1=2027-02-29T09:00", "a real time from 1970 to 9999"),
    ("0=1969-12-31T23:59:59", "a real time from 1970 to 9999"),
    ("2=1970-01-01T00:00", "puts probe 1 outside the years 1970 to 9999"),
    ("1=9999-12-31T23:59:59", "puts probe 2 outside the years 1970 to 9999"),
  ] {
    refusal = run("--clock {anchor}", "1 ok\n2 lost\n")
    expect refusal.exit_code == 2 and refusal.stdout == ""
    expect refusal.stderr.starts_with("lossburst: --clock") and refusal.stderr.contains(message)
  }
}

// A Friday, an hour of Saturday and a Monday morning, with a repeat, a late reply and a gap.
fn school_log() -> Text {
  session(0, 47, n => 3 <= n <= 8 or 22 <= n <= 29 or 41 <= n <= 44)
      .replace("\n1 ok\n", "\n1 ok\n1 ok\n")
      .replace("14 ok\n", "14 lost\n14 ok\n")
    + session(150, 155, _ => true)
    + session(438, 455, n => 443 <= n <= 446).replace("452 ok\n", "")
}

const school_options = "--interval 10m --lesson 40m --dropout 20m --clock 0=2027-02-05T08:00"
const school_hours = "--hours 09:00-12:00,13:00-15:00 --days mon-fri"

test "chosen hours get their own counts, and cut the spells at their ends" {
  report = report_of("{school_options} {school_hours}", school_log())
  expect report.contains("Chosen hours\n  Probes    47 (7.8 h)\n  Lost      10 (21.28%)\n")

  // This outage went on to probe 29, but the morning's hours end after probe 23.
  expect cells_after("Fri 2027-02-05 11:40:00", report)
    == ["22", "23", "20 min", "2 of 2", "may be longer"]
  expect report == saved("school_hours")
}

test "hours alone are kept on every day, and days alone at every hour" {
  for (chosen, left_out) in [
    ("--hours 09:00-10:00", 53),
    ("--days sat", 65),
    ("--days mon-sun", 0),
  ] {
    expect report_of("{school_options} {chosen}", school_log()).contains("  Left out  {left_out}\n")
  }
}

test "the report on chosen hours is that of their lines alone, whatever the others say" (
  is_outage: [Bool; 16],
) {
  // The probes run from 08:00 to 15:50 on a Friday.
  kept = session(6, 23, n => is_outage[n / 3]) + session(30, 41, n => is_outage[n / 3])
  logs = [false, true].map(is_flipped => {
    kept
      + [(0, 5), (24, 29), (42, 47)]
        .map(((first, last)) => session(first, last, n => is_outage[n / 3] != is_flipped))
        .join("")
  })

  reports = logs.map(log => report_of("{school_options} {school_hours}", log))
  (log_section, after_log) = reports[0].cut_text("Chosen hours\n")
  expect after_log is not none and after_log == reports[1].cut_text("Chosen hours\n").1
  expect log_section == report_of(school_options, logs[0]).cut_text("Models").0
  expect reports[0].cut_text("Models").1 == report_of(school_options, kept).cut_text("Models").1
}

test "a log is refused for what's wrong in the hours left out, or if nothing is kept" {
  for (anchor, log, exit_code, message) in [
    ("1=2027-02-01T08:00", "1 lost\n700 ok\n1 ok\n3601 ok\n3602 ok\n", 1, "restarted"),
    ("1=2027-02-01T08:00", "1 late\n3601 ok\n", 1, "line 1: "),
    ("1=1970-01-01T00:00", "0 ok\n32401 ok\n", 2, "--clock puts probe 0 outside"),
    ("1=1970-01-01T00:00", "0 ok\n", 2, "--clock puts probe 0 outside"),
    ("1=1970-01-01T00:00", "0 ok\n1 late\n", 1, "line 2: "),
    ("1=2027-02-01T15:00", "1 ok\n2 lost\n3 ok\n", 1, "the chosen hours have no probes"),
  ] {
    refusal = run("--clock {anchor} --hours 09:00-15:00", log)
    expect refusal.exit_code == exit_code and refusal.stdout == ""
    expect refusal.stderr.contains(message)
  }
}

test "an option that's malformed, or lacks the clock that it needs, is named" {
  for (options, message) in [
    ("--days mon-fri", "--days needs --clock"),
    ("--hours 09:00-15:00", "--hours needs --clock"),
    ("--by-hour", "--by-hour needs --clock"),
    ("--clock 1=2027-02-01T09:00 --hours 09:00-09:00", "--hours"),
    ("--clock 1=2027-02-01T09:00 --days weekdays", "--days"),
  ] {
    refusal = run(options, "1 ok\n2 lost\n")
    expect refusal.exit_code == 2 and refusal.stdout == ""
    expect refusal.stderr.starts_with("lossburst: {message}")
  }
}

test "the hourly table comes last, and has just the kept probes" {
  expected = """
    By hour of the day
      Hour   Probes  Lost    Loss  Spells  Interruptions  Uninterrupted lessons
      09:00      12     4  33.33%       2              2                 1 of 2
      10:00      12     3  25.00%       0              0                 1 of 2
      11:00      11     2  18.18%       1              1                 1 of 1
      13:00       6     0   0.00%       0              0                 1 of 1
      14:00       6     1  16.67%       1              0                 1 of 1

    """

  expect report_of("{school_options} {school_hours} --by-hour", school_log())
    == saved("school_hours") + "\n" + expected
}

test "hours may overlap and run past midnight, and so may their lessons" {
  options = "--interval 60m --lesson 120m --dropout 60m --clock 1=2027-02-06T20:00 "
    + "--hours 22:00-02:00,21:00-24:00 --days sun-mon --by-hour"
  log = session(1, 60, n => [4, 6, 28, 30, 53, 55].has(n))
  report = report_of(options, log)
  expect cells_after("Left out", report) == ["50"]
  expect cells_after("23:00", report).last() == "0 of 2"
  expect cells_after("01:00", report).last() == "0 of 0"
  expect report == saved("past_midnight")
}

test "a spell and an interruption count in the hour of their first probe" {
  options = "--interval 700ms --lesson 7s --dropout 2100ms --clock 30=2027-01-01T00:00:05 --by-hour"
  log = session(1, 50, n => 18 <= n <= 24)
  report = report_of(options, log)

  // The outage begins at 23:59:56. The cells are probes, lost, loss, spells and interruptions.
  expect cells_after("23:00", report)[..5] == ["22", "5", "22.73%", "1", "1"]
  expect cells_after("00:00", report)[..5] == ["28", "2", "7.14%", "0", "0"]
  expect report == saved("outage_at_midnight")
}

test "spells are joined one after another, across at most the time that's given" {
  log = session(1, 120, n => n is 14..=20 | 26..=31 | 34..=40 | 47..=53 | 90..=97)
  report = report_of("--lesson 20s --join 5s", log)
  expect listed_spells(report) == [(14, 40), (47, 53), (90, 97)]
  expect cells_after("Labeled", report) == ["3 in this log (joined from 5)"]
  expect report == saved("joined_in_a_chain")
}

test "the time to join across is rounded up to whole probes" {
  options = "--interval 2s --lesson 40s --dropout 6s --join 5s"
  log = session(1, 100, n => n is 11..=18 | 22..=29 | 34..=41 | 75..=82)
  report = report_of(options, log)

  // Five seconds are three probes, so a gap of three is closed, and one of four isn't.
  expect listed_spells(report) == [(11, 29), (34, 41), (75, 82)]
  expect report == saved("joined_rounding_up")
}

test "a joined spell counts each loss between its parts once" {
  strays = [8, 27, 62, 98, 120, 139, 163, 215, 236, 251, 277, 290]
  log = session(1, 300, n => strays.has(n) or 41 <= n <= 52 or 73 <= n <= 84 or 181 <= n <= 194)
    .replace("\n62 lost\n", "\n62 lost\n62 lost\n")
    .replace("\n67 ok\n", "\n67 lost\n67 ok\n")
  report = report_of("--lesson 20s --join 30s", log)

  // Each part lost 12 probes, and probe 62 is the only loss between them.
  expect cells_after("41", report) == ["84", "44 s", "25 of 44"]
  expect report == saved("joined_over_a_loss")
}

test "a joined spell that fills the log may be longer, but its parts are still timed" {
  log = session(1, 60, n => n is 1..=9 | 26..=33 | 52..=60)
  report = report_of("--lesson 20s --join 60m", log)
  expect cells_after("1", report) == ["60", "60 s", "26 of 60", "may be longer"]
  expect cells_after("Typical length", report) == ["13 s on average"]
  expect report == saved("joined_end_to_end")
}

test "nothing is said of joining if no spells were joined" {
  log = session(1, 80, n => n is 11..=18 | 51..=58)
  report = report_of("--lesson 20s --join 30s", log)
  expect cells_after("Labeled", report) == ["2 in this log"]
  expect report == saved("nothing_joined")
}

// Eleven outages that are far apart, and then three shorter ones that are close together.
fn flapping_log() -> Text {
  session(1, 400, n => {
    n is 11..=18 | 41..=49 | 71..=77 | 101..=110 | 131..=138 | 161..=167
      or n is 191..=199 | 221..=231 | 251..=257 | 281..=288 | 311..=322
      or n is 351..=355 | 360..=364 | 369..=373
  })
}

test "the ten longest spells are picked after joining" {
  report = report_of("--lesson 20s --join 10s", flapping_log())

  // None of the last spell's three parts would be listed by itself.
  expect listed_spells(report).size == 10 and listed_spells(report).last() == (351, 373)
  expect report == saved("joined_ten_longest")
}

test "a joined spell counts once, in the hour of its first probe" {
  options =
    "--interval 1m --lesson 30m --dropout 3m --clock 1=2027-02-01T09:00 --by-hour --join 10m"
  log = session(1, 180, n => n is 48..=55 | 63..=70 | 140..=148)
  report = report_of(options, log)

  // It lasts from 09:47 to 10:09. The cells are its hours' spells and interruptions.
  expect cells_after("09:00", report)[3..5] == ["1", "1"]
  expect cells_after("10:00", report)[3..5] == ["0", "1"]
  expect report == saved("joined_by_hour")
}

test "a --join that isn't a time of more than zero is refused" {
  for time in ["0s", "-5s", "5", "soon", ""] {
    refusal = run("--join {time}", "1 ok\n2 lost\n3 ok\n")
    expect refusal.exit_code == 2 and refusal.stdout == ""
    expect refusal.stderr.starts_with("lossburst: --join")
  }
}

test "--all-spells lists the joined spells, and ten or fewer need no short list" {
  full_list = report_of("--join 10s --all-spells", flapping_log())
  expect listed_spells(full_list).size == 12 and listed_spells(full_list).last() == (351, 373)

  // Only the gaps of 22 probes or fewer are closed.
  short_list = report_of("--join 22s", flapping_log())
  expect short_list.contains("  5 in this log (joined from 14)\n\nLikely bad spells\n")
  expect listed_spells(short_list) == [(11, 77), (101, 167), (191, 257), (281, 322), (351, 373)]
}

// The first and last probes of each spell, in a report that has no clock.
fn listed_spells(report: Str) -> List<(Int, Int)> {
  report.lines().filter_map(row => {
    (try row.words().get(0)?.to_int(), try row.words().get(1)?.to_int())
  })
}

test "spells aren't joined across time off, or hours that are left out" {
  log = session(1, 80, n => n is 11..=18 | 31..=38 | 51..=58).replace("\n45 ok\n", "\n")
  expect listed_spells(report_of("--join 60m", log)) == [(11, 38), (51, 58)]

  // Only Friday morning's two spells have nothing but kept probes between them.
  expected = """
      Labeled         3 in this log (joined from 4)

    Likely bad spells
      Began                    First  Last  Length     Lost
      Fri 2027-02-05 09:00:00      6    23     3 h  5 of 18  may be longer
      Fri 2027-02-05 14:50:00     41    41  10 min   1 of 1  may be longer
      Mon 2027-02-08 09:50:00    443   446  40 min   4 of 4

    """

  expect report_of("{school_options} {school_hours} --join 100h", school_log()).contains(expected)
}

// All but the count and the list of spells.
fn other_figures(report: Str) -> List<Text> {
  report.split_text("\n\n")
    .filter(section => not section.starts_with("Likely bad spells"))
    .map(section => section.cut_text("  Labeled ").0)
}

test "joining loses no spell, labels no time off, and changes no other figure" (
  stretches: [(Outcome, Bool); 12],
) {
  outcomes = [Outcome.answered] + stretches.flat_map(((outcome, is_long)) => {
    List.filled(if is_long { 12 } else { 5 }, outcome)
  })

  log = samples.probes_of(outcomes).map(probe => line(probe.number, probe.is_lost)).join("")
  plain = report_of("--lesson 20s --all-spells", log)
  joined = report_of("--lesson 20s --all-spells --join 12s", log)
  expect other_figures(joined) == other_figures(plain) and plain.contains("Estimate")

  wholes = listed_spells(joined)
  expect wholes.all(((first, last)) => not outcomes[first..=last].has(:off))
  for (from, to) in listed_spells(plain) {
    expect wholes.count(((first, last)) => first <= from and to <= last) == 1
  }
}

const few_lessons = "  Fewer than 10 whole lessons were logged, so the estimate may be far out.\n"

const far_from_seen =
  "  The estimate is far from what was seen, so the model may not suit this link.\n"

// What the report gives as uninterrupted lessons, in those two rows.
fn estimate_and_seen(report: Str) -> (Text, Text) {
  (cells_after("Estimate", report)[1], cells_after("Seen in this log", report)[1])
}

test "an estimate that's far above what was seen gets a warning" {
  log = session(1, 100, n => [2, 14, 23, 34, 57, 64, 80, 81].has(n))
  report = report_of("--lesson 10s --dropout 1s", log)
  expect estimate_and_seen(report) == ("43.44%", "2 of 10")
  expect report.ends_with(far_from_seen)
  expect report == saved("estimate_far_above")
}

test "an estimate that's far below what was seen gets a warning" {
  log = session(1, 100, n => [11, 14, 15, 25, 30, 73, 75, 78, 88].has(n))
  report = report_of("--lesson 10s --dropout 1s", log)
  expect estimate_and_seen(report) == ("38.94%", "6 of 10")
  expect report.ends_with(far_from_seen)
  expect report == saved("estimate_far_below")
}

test "an estimate within 20 points of ten whole lessons gets no warning" {
  log = session(1, 100, n => [9, 18, 19, 26, 35, 61, 76, 85, 95].has(n))
  report = report_of("--lesson 10s --dropout 1s", log)
  expect estimate_and_seen(report) == ("38.94%", "2 of 10")
  expect report.ends_with("2 of 10\n")
  expect report == saved("estimate_borne_out")
}

test "a sparse log gets a warning, however many probes it has" {
  log = List.filled_by(50, at => "{60 * (at + 1)} ok\n").join("")
  report = report_of("--lesson 5s", log)
  expect estimate_and_seen(report) == (">99.99%", "no whole lesson was logged")
  expect report.ends_with(few_lessons)
  expect report == saved("sparse")
}

test "one missing line can leave too few whole lessons" {
  log = session(1, 2, _ => false) + session(4, 51, _ => false)
  report = report_of("--lesson 5s", log)
  expect estimate_and_seen(report) == (">99.99%", "9 of 9")
  expect report.ends_with(few_lessons)
  expect report == saved("one_line_missing")
}

// Five outages of three probes or more, and five shorter ones, the last of which ends the log.
fn ragged_log() -> Text {
  session(1, 120, n => {
    n is 43..=49 | 54..=59 | 62..=69 | 78..=83 | 99..=101 or n is 39 | 74 | 75 | 91 | 94 | 95 | 120
  })
}

test "a stretch of under three probes isn't a spell, unless it may be longer" {
  report = report_of("--lesson 20s --dropout 5s", ragged_log())
  expect listed_spells(report) == [(43, 49), (54, 59), (62, 69), (78, 83), (99, 101), (120, 120)]
  expect report == saved("ragged_opening") + "\n" + saved("ragged_dropout_5s")
}

test "a stretch that's too short for a spell doesn't help to join others" {
  report = report_of("--lesson 20s --join 5s", ragged_log())

  // The stretch from 74 to 75 is within 5 s of the spells on both sides.
  expect listed_spells(report) == [(43, 69), (78, 83), (99, 101), (120, 120)]
  expect report == saved("ragged_opening") + "\n" + saved("ragged_joined")
}

test "a stretch that's as long as --dropout is a spell" {
  report = report_of("--lesson 20s --dropout 2s", ragged_log())
  expect listed_spells(report).has((74, 75)) and listed_spells(report).has((94, 95))
  expect report == saved("ragged_opening") + "\n" + saved("ragged_dropout_2s")
}

test "a stretch that's too short for a spell only adds losses to its hour" {
  text = report_of("--clock 1=2027-02-01T09:00 --by-hour", ragged_log())
  expect text.contains("  09:00     120    37  30.83%       6              5 ")
}

test "a stretch that's too short for a spell doesn't time the others" {
  log = session(1, 200, n => 10 <= n % 20 <= 11) + session(1001, 1008, _ => true)
  expect report_of("--dropout 2s", log).count("unknown") == 0
  expect report_of("--dropout 3s", log).count("unknown") == 5
}
