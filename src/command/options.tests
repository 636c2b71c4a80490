// Which options are refused.
import server/scenarios
import ../main { run }

with scenarios

test "a bad option is refused" {
  for (options, message) in [
    ("--interval 0s", "must be more than zero"),
    ("--max-late 0s", "must be more than zero"),
    ("--lesson 2s", "--dropout is longer than --lesson"),
  ] {
    refusal = run(options, "1 ok\n2 lost\n")
    expect refusal.exit_code == 2
    expect refusal.stderr.contains(message)
  }
}

test "a --join that isn't a time of more than zero is refused" {
  for time in ["0s", "-5s", "5", "soon", ""] {
    refusal = run("--join {time}", "1 ok\n2 lost\n3 ok\n")
    expect refusal.exit_code == 2 and refusal.stdout == ""
    expect refusal.stderr.starts_with("lossburst: --join")
  }
}

test "a clock that's impossible, or puts a probe outside the calendar, is refused" {
  for (anchor, message) in [
    ("1=2027-02-29T09:00", "a real time from 1970 to 9999"),
    ("0=1969-12-31T23:59:59", "a real time from 1970 to 9999"),
    ("2=1970-01-01T00:00", "puts probe 1 outside the years 1970 to 9999"),
    ("1=9999-12-31T23:59:59", "puts probe 2 outside the years 1970 to 9999"),
  ] {
    refusal = run("--clock {anchor}", "1 ok\n2 lost\n")
    expect refusal.exit_code == 2 and refusal.stdout == ""
    expect refusal.stderr.starts_with("lossburst: --clock") and refusal.stderr.contains(message)
  }
}

test "an option that's malformed, or lacks the clock that it needs, is named" {
  for (options, message) in [
    ("--days mon-fri", "--days needs --clock"),
    ("--hours 09:00-15:00", "--hours needs --clock"),
    ("--by-hour", "--by-hour needs --clock"),
    ("--clock 1=2027-02-01T09:00 --hours 09:00-09:00", "--hours"),
    ("--clock 1=2027-02-01T09:00 --days weekdays", "--days"),
  ] {
    refusal = run(options, "1 ok\n2 lost\n")
    expect refusal.exit_code == 2 and refusal.stdout == ""
    expect refusal.stderr.starts_with("lossburst: {message}")
  }
}
