// What --clock, --hours, --days and --by-hour do.
import server/scenarios
import ../main { report_of, run }
import ./logs { school_hours, school_log, school_options, session }
import ./reports { cells_after, saved }

with scenarios

test "a clock dates the log and its spells" {
  options = "--interval 1m --lesson 10m --dropout 3m --clock 100=2028-03-01T01:09:30"
  log = session(1, 60, n => 11 <= n <= 18 or 41 <= n <= 47)
  report = report_of(options, log)
  expect report.contains("Clock         Tue 2028-02-29 23:30:30 to Wed 2028-03-01 00:29:30\n")
  expect report.contains("Tue 2028-02-29 23:40:30     11    18 ")
  expect report.contains("Wed 2028-03-01 00:10:30     41    47 ")
  expect report == saved("dated")
}

test "chosen hours get their own counts, and cut the spells at their ends" {
  report = report_of("{school_options} {school_hours}", school_log())
  expect report.contains("Chosen hours\n  Probes    47 (7.8 h)\n  Lost      10 (21.28%)\n")

  // This outage went on to probe 29, but the morning's hours end after probe 23.
  expect cells_after("Fri 2027-02-05 11:40:00", report)
    == ["22", "23", "20 min", "2 of 2", "may be longer"]
  expect report == saved("school_hours")
}

test "hours alone are kept on every day, and days alone at every hour" {
  for (chosen, left_out) in [
    ("--hours 09:00-10:00", 53),
    ("--days sat", 65),
    ("--days mon-sun", 0),
  ] {
    expect report_of("{school_options} {chosen}", school_log()).contains("  Left out  {left_out}\n")
  }
}

test "if --hours is given twice, the last one counts" {
  options = "--hours 13:00-15:00 --interval 10m --lesson 30m --dropout 10m "
    + "--clock 0=2027-02-01T09:30 --hours 09:00-12:00 --by-hour"
  report = report_of(options, session(0, 23, n => n is 4 | 10 | 11 | 19))
  expect report.contains("Chosen hours\n  Probes    15 (2.5 h)\n")
  expect report == saved("hours_given_twice")
}

test "hours may overlap and run past midnight, and so may their lessons" {
  options = "--interval 60m --lesson 120m --dropout 60m --clock 1=2027-02-06T20:00 "
    + "--hours 22:00-02:00,21:00-24:00 --days sun-mon --by-hour"
  log = session(1, 60, n => [4, 6, 28, 30, 53, 55].has(n))
  report = report_of(options, log)
  expect cells_after("Left out", report) == ["50"]

  // A lesson takes two hours, so one from 23:00 fits in the chosen hours, and one from 01:00
  // doesn't.
  expect cells_after("23:00", report).last() == "0 of 2"
  expect cells_after("01:00", report).last() == "0 of 0"
  expect report == saved("past_midnight")
}

test "the report on chosen hours is that of their lines alone, whatever the others say" (
  is_outage: [Bool; 16],
) {
  // The probes run from 08:00 to 15:50 on a Friday.
  kept = session(6, 23, n => is_outage[n / 3]) + session(30, 41, n => is_outage[n / 3])
  logs = [false, true].map(is_flipped => {
    kept
      + [(0, 5), (24, 29), (42, 47)]
        .map(((first, last)) => session(first, last, n => is_outage[n / 3] != is_flipped))
        .join("")
  })

  reports = logs.map(log => report_of("{school_options} {school_hours}", log))
  (log_section, after_log) = reports[0].cut_text("Chosen hours\n")
  expect after_log is not none and after_log == reports[1].cut_text("Chosen hours\n").1
  expect log_section == report_of(school_options, logs[0]).cut_text("Models").0
  expect reports[0].cut_text("Models").1 == report_of(school_options, kept).cut_text("Models").1
}

test "a log is refused for what's wrong in the hours left out, or if nothing is kept" {
  for (anchor, log, exit_code, message) in [
    ("1=2027-02-01T08:00", "1 lost\n700 ok\n1 ok\n3601 ok\n3602 ok\n", 1, "restarted"),
    ("1=2027-02-01T08:00", "1 late\n3601 ok\n", 1, "line 1: "),
    ("1=1970-01-01T00:00", "0 ok\n32401 ok\n", 2, "--clock puts probe 0 outside"),
    ("1=1970-01-01T00:00", "0 ok\n1 ok\n", 2, "--clock puts probe 0 outside the years 1970"),
    ("1=1970-01-01T00:00", "0 ok\n", 2, "--clock puts probe 0 outside"),
    ("1=1970-01-01T00:00", "0 ok\n1 late\n", 1, "line 2: "),
    ("1=2027-02-01T15:00", "1 ok\n2 lost\n3 ok\n", 1, "the chosen hours have no probes"),
  ] {
    refusal = run("--clock {anchor} --hours 09:00-15:00", log)
    expect refusal.exit_code == exit_code and refusal.stdout == ""
    expect refusal.stderr.contains(message)
  }
}

test "the hourly table comes last, and has just the kept probes" {
  expected = """
    By hour of the day
      Hour   Probes  Lost    Loss  Spells  Interruptions  Uninterrupted lessons
      09:00      12     4  33.33%       2              2                 1 of 2
      10:00      12     3  25.00%       0              0                 1 of 2
      11:00      11     2  18.18%       1              1                 1 of 1
      13:00       6     0   0.00%       0              0                 1 of 1
      14:00       6     1  16.67%       1              0                 1 of 1

    """

  expect report_of("{school_options} {school_hours} --by-hour", school_log())
    == saved("school_hours") + "\n" + expected
}

test "a spell and an interruption count in the hour of their first probe" {
  options = "--interval 700ms --lesson 7s --dropout 2100ms --clock 30=2027-01-01T00:00:05 --by-hour"
  log = session(1, 50, n => 18 <= n <= 24)
  report = report_of(options, log)

  // The outage begins at 23:59:56. The cells are probes, lost, loss, spells and interruptions.
  expect cells_after("23:00", report)[..5] == ["22", "5", "22.73%", "1", "1"]
  expect cells_after("00:00", report)[..5] == ["28", "2", "7.14%", "0", "0"]
  expect report == saved("outage_at_midnight")
}
